// Greenhouse Climate Desk. This file lays out the page, whose parts are in views/.
import widgets/dialog
import widgets/tabs
import widgets/toasts
import ./desk/changes
import ./desk/desk
import ./desk/forms
import ./rules  // A release proves only the modules that the page imports.
import ./saving/save
import ./views/alarm_board { AlarmBanner, AlarmBoard }
import ./views/ballot { Ballot }
import ./views/bay_tabs { BayTabs }
import ./views/charts { Charts }
import ./views/devices { Devices }
import ./views/limits_form { LimitsForm, LimitsPanel }
import ./views/logbook { Logbook }
import ./views/override_form { OverrideForm }
import ./views/scene { Scene }
import ./views/scorecard { Ending, Scorecard }
import ./views/suggestions { Suggestions }
import ./views/timeline { Timeline }
import ./views/toolbar { Toolbar }
import ./week { Week }

// No change drops another, unless the grower has agreed to lose it. Week.act claims that a change
// to the alarms drops none.
claim before Week.act(current, _, change) {
  change is :alarms(_)
    or (every action in current.actions { action.minute <= current.now })
    or any changes.may_drop(agreed) returned is_accepted {
      is_accepted and current.drops_only(agreed)
    }
}

// Nor is any action removed from the save, unless they agreed to drop it or to start afresh.
claim before save.write(_, dropped) {
  dropped.is_empty() or changes.may_drop returned true or changes.may_discard_changes returned true
}

view Page() {
  if desk.is_open { <Desk/> } else { <div class="opening"></div> }
}

view Desk() {
  <div id="desk" class="desk">
    <header class="top">
      <Toolbar/>
      <Timeline/>
      <AlarmBanner/>
    </header>
    <AlarmBoard/>
    if desk.week.is_over() { <Ending/> }
    <main>
      <div class="house"><Scene/><BayTabs/></div>
      <tabs.Panel id="bays" class="bay-panel">
        <div class="controls">
          <Devices bay={desk.chosen_bay}/><Ballot bay={desk.chosen_bay}/>
          <LimitsPanel/><Suggestions/>
        </div>
        <Charts/>
      </tabs.Panel>
      <Scorecard/>
      <Logbook/>
    </main>
    if forms.overriding is some(device) { <OverrideForm device={device}/> }
    if forms.is_setting_limits { <LimitsForm/> }
    <dialog.ConfirmDialog/>
    <toasts.ToastList/>
  </div>
}

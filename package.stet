stet 56 sha384:658c0ceddce032c2ec93ad0d6c2df790ca35b82e3f3ce2910de0543e517042ed50e513aa28f6096ac7d51be6bb79e9c1

// The sites that the page may load from or send to. It checks each address against this as it runs (stet doc NEEDS, Pages).
limits site
  may connect to self
  // control/ and alarms/ must never be on this list, since they may not look at the true greenhouse.
  only site/src/world/, site/src/views/, site/src/desk/desk, site/src/explain, site/src/journal, site/src/plot, site/src/score, site/src/week may use site/src/world/

ui site/

// The rules that span several minutes, proved of any Week that the page could hold. The rules of a
// single minute are claims on Decision, Bay and Greenhouse.
//
// Nothing in rules/ runs. played.stet backs the claims on Week, and each other file has the rules
// of one subject. A rule is a `pub proof fn`, and the lemmas and definitions beside it serve it.
//
// A release proves only the modules that the page imports, so every one is listed here.
import ./rules/blindness
import ./rules/guessing
import ./rules/history
import ./rules/jams
import ./rules/mist
import ./rules/overrides
import ./rules/played
import ./rules/raising
import ./rules/replay
import ./rules/ringing
import ./rules/vote

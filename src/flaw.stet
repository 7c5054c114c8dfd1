// Why a saved campaign can't be taken up again.

pub table Flaw        | message: LogLine {
  damaged             | "it's damaged"
  before_its_time     | "it has an object before its time"
  moved_contraband    | "it has contraband away from its hiding place"
  untraced_contraband | "it has contraband that was seized before it was traced"
  off_the_street      | "it has the officer off the street"
  forgetful_notebook  | "its notebook has forgotten something"
  two_patrols         | "it has two patrols for one petition"
  locked_petition     | "it has a petition that was played while it was locked"
  impossible_report   | "it has a best report that can't have been filed"
}

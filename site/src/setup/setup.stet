// The screen for what changes less often than the findings do.
import ./landmarks { Landmarks }
import ./rulebook { OwnPriorities, Rulebook }
import ./survey_form { SurveyForm }

pub view Setup() {
  <div class="setup">
    <div><SurveyForm/><Landmarks/></div>
    <div><Rulebook/><OwnPriorities/></div>
  </div>
}

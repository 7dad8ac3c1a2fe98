// The screen for what changes less often than the findings do.
import ./landmarks { Landmarks }
import ./survey_form { SurveyForm }

pub view Setup() {
  <div class="setup">
    <div><SurveyForm/><Landmarks/></div>
  </div>
}

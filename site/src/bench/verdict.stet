// A verdict, in its color.
import ../words { Verdict }

pub view VerdictMark(verdict: Verdict, ending: Str = "") {
  <b class={if verdict.is_good { "good" } else { "bad" }}>
    "{verdict.text}{ending}"
  </b>
}

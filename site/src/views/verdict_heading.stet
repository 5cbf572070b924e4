// A headline and the words around it, beside a stripe whose colour says which way it goes.
import ../rules/finding { Verdict }

pub view VerdictHeading(verdict: Verdict, children: view(), ...hgroup) {
  <hgroup data-verdict={verdict.name} ...>children()</hgroup>
}

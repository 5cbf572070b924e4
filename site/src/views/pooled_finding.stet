// The finding from all the years pooled, and the figures behind it.
import ../rules/finding { Finding }
import ../rules/samples { Sample }
import ./evidence { Evidence }
import ./finding_words { headline, reason }
import ./verdict_heading { VerdictHeading }
import ./words { sample_label }

// Its children go beside its headline.
pub view PooledFinding(sample: Sample, finding: Finding, children: view()) {
  <section class="panel finding">
    <p class="subject">{sample_label(sample)}</p>
    <div class="side-by-side">
      <VerdictHeading verdict={finding.verdict}>
        <p class="scope">"All years since the closure, pooled"</p>
        <h2>{headline(finding.verdict)}</h2>
        <p>{reason(finding.verdict)}</p>
      </VerdictHeading>
      children()
    </div>
    <p class="scope pooled">"The figures for all years pooled"</p>
    <Evidence finding={finding} before="Before the closure" since="Since the closure"/>
  </section>
}

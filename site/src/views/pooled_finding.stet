// The finding from all the years pooled, and the figures behind it.
import ../rules/comparison { Comparison, Judgement }
import ../rules/samples { Sample }
import ./evidence { Evidence }
import ./finding_words { headline, reason }
import ./verdict_heading { VerdictHeading }
import ./words { sample_label }

// Its children go beside its headline.
pub view PooledFinding(sample: Sample, found: Comparison, judged: Judgement, children: view()) {
  <section class="panel finding">
    <p class="subject">{sample_label(sample)}</p>
    <div class="side-by-side">
      <VerdictHeading verdict={judged.verdict}>
        <p class="scope">"All years since the closure, pooled"</p>
        <h2>{headline(judged.verdict)}</h2>
        <p>{reason(judged.verdict)}</p>
      </VerdictHeading>
      children()
    </div>
    <p class="scope pooled">"The figures for all years pooled"</p>
    <Evidence found={found} judged={judged} before="Before the closure" since="Since the closure"/>
  </section>
}

import widgets/tooltips
import ./shelf
import ./views/fish { Fish }
import ./views/growth_page { GrowthPage }
import ./views/sample_picker { WithSample }

view Page() {
  <header class="masthead">
    <div>
      <Fish class="emblem"/>
      <hgroup>
        <p>{shelf.current.village}</p>
        <h1>"Village Fish Length Book"</h1>
      </hgroup>
    </div>
  </header>
  <main>
    <div class="leaf">
      <WithSample>
        view body(sample) { <GrowthPage sample={sample}/> }
      </WithSample>
    </div>
  </main>
  <tooltips.Tooltips/>
}

import drafts
import site
import widgets/dialog
import widgets/tabs
import widgets/toasts
import widgets/tooltips
import ./navigation { Leaf }
import ./shelf
import ./views/fish { Fish }
import ./views/growth_page { GrowthPage }
import ./views/landing_form { AddLandingButton, LandingDialog }
import ./views/landings_page { LandingsPage }
import ./views/meeting_page { MeetingPage }
import ./views/notices { Notices }
import ./views/reserve_page { ReservePage }
import ./views/sample_picker { WithSample }
import ./views/set_up_page { SetUpPage }

// What's half typed outlasts a closed tab, as the book does.
const config = site.Config { keep_visitors_drafts: true }

// Neither a backup nor a fresh start replaces the village's book unless someone has agreed to that.
claim before shelf.replace_own(_) { dialog.confirm returned true }

view Page() {
  <Masthead/>
  <main>
    <Notices/>
    <div class="unsaved"><drafts.UnsavedDrafts/></div>
    <tabs.Tabs
      id="leaves"
      aria-label="Parts of the book"
      items={Leaf.all}
      selected={navigation.leaf}
      on.select={navigation.turn_to(value)}
    >
      view label(leaf) { {leaf.label} }
    </tabs.Tabs>
    <tabs.Panel id="leaves" class="leaf"><OpenLeaf key={shelf.is_example}/></tabs.Panel>
  </main>
  <LandingDialog/>
  <dialog.ConfirmDialog/>
  <toasts.ToastList/>
  <tooltips.Tooltips/>
}

view Masthead() {
  <header class="masthead">
    <div>
      <Fish class="emblem"/>
      <hgroup>
        <p>{shelf.current.village}</p>
        <h1>"Village Fish Length Book"</h1>
      </hgroup>
      <AddLandingButton/>
    </div>
  </header>
}

view OpenLeaf() {
  match navigation.leaf {
    :growth => <WithSample>
      view body(sample) { <GrowthPage sample={sample}/> }
    </WithSample>
    :reserve => <WithSample>
      view body(sample) { <ReservePage sample={sample}/> }
    </WithSample>
    :meeting => <MeetingPage/>
    :landings => <LandingsPage/>
    :set_up => <SetUpPage/>
  }
}

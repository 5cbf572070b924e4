# Village Fish Length Book

This page is for a fishing village that has closed part of its bay, and wants its own evidence before it votes on keeping the reserve. Fishers enter the lengths of a few fish from each landing. The page follows each year's young as they grow, and shows whether larger fish are returning beside the reserve. It runs in the browser with no server, and the book is kept only there, so download a backup now and then.

## From landings to a finding

The page is written in Stet, whose pages are experimental. With Stet and Node 22.15 or later, this serves it at http://127.0.0.1:8080:

    stet run --watch

A first visit opens a made-up village, in which nothing is kept. To try a book of your own:

1. Press **Start our own book**, which opens Set-up. Make the first day of the closure 1 January 2024, and press **Save details**.
2. Add the species Snapper, adult from 30 cm, and the gear Line. Add the grounds Edge, which is near the reserve, and Point, which is farther away.
3. A fisher would now press **Add a landing** after each catch. To save typing, put these twenty in a file called landings.csv, open **Landings**, and press **Add from CSV**.

```csv
day,species,ground,gear,lengths_cm
2023-03-01,Snapper,Edge,Line,35 35 20 20 20 20 20 20 20 20
2023-03-02,Snapper,Edge,Line,35 35 20 20 20 20 20 20 20 20
2023-03-03,Snapper,Edge,Line,35 35 20 20 20 20 20 20 20 20
2023-03-04,Snapper,Edge,Line,35 35 20 20 20 20 20 20 20 20
2023-03-05,Snapper,Edge,Line,35 35 20 20 20 20 20 20 20 20
2023-03-01,Snapper,Point,Line,35 35 35 35 20 20 20 20 20 20
2023-03-02,Snapper,Point,Line,35 35 35 35 20 20 20 20 20 20
2023-03-03,Snapper,Point,Line,35 35 35 35 20 20 20 20 20 20
2023-03-04,Snapper,Point,Line,35 35 35 35 20 20 20 20 20 20
2023-03-05,Snapper,Point,Line,35 35 35 35 20 20 20 20 20 20
2024-03-01,Snapper,Edge,Line,35 35 35 35 35 35 35 35 20 20
2024-03-02,Snapper,Edge,Line,35 35 35 35 35 35 35 35 20 20
2024-03-03,Snapper,Edge,Line,35 35 35 35 35 35 35 35 20 20
2024-03-04,Snapper,Edge,Line,35 35 35 35 35 35 35 35 20 20
2024-03-05,Snapper,Edge,Line,35 35 35 35 35 35 35 35 20 20
2024-03-01,Snapper,Point,Line,35 35 35 35 20 20 20 20 20 20
2024-03-02,Snapper,Point,Line,35 35 35 35 20 20 20 20 20 20
2024-03-03,Snapper,Point,Line,35 35 35 35 20 20 20 20 20 20
2024-03-04,Snapper,Point,Line,35 35 35 35 20 20 20 20 20 20
2024-03-05,Snapper,Point,Line,35 35 35 35 20 20 20 20 20 20
```

4. Open **Meeting**, which is the sheet to print. Its finding is "Larger fish are returning beside the reserve".

The finding comes from *four shares* of adults, in two *zones*. They went from 20% to 80% near the reserve, and stayed at 40% farther away. So the *difference* between the zones' changes is +60 points. That's too large to be the luck of the catch, which makes it a *trend*. It *counts* because it passes two checks: *like for like* sets each ground against itself, and *month for month* sets near against far.

**The reserve** gives the same evidence for one species and gear, with any year's figures. **Growing up** draws each month's lengths, and links their humps into groups. **Landings** is also where you correct or remove a landing, and gather several phones' landings in one book.

## What is proved, and what is only tested

Each point here says how far the rules below are proved, for every book. The rest of each rule is at most tested.

- **Gears are never mixed.** It's proved that each landing is judged with all the others of its species and gear, and only those, and that renaming pools no two names. That the page draws the chosen species and gear is only tested.
- **Each fish is in exactly one length class.** It's proved that each month has just its own fish from the chosen grounds, that its counts and bars have them all, within the chart's range, and that exactly the thin months are empty. The classes' widths, the hatching, and reading lengths that aren't typed as "24 31.5" are only tested.
- **A group is made of real fish.** It's proved that each hump counts its own fish, that no fish is in two humps and no hump in two groups, and that a group runs through enough real humps and has passed the tests of growth and luck. The proofs would allow finding none at all. Splitting and linking the humps, those two tests' arithmetic, how often they're fooled, and that the landings' order makes no difference are only tested.
- **Each fish is in the right one of the four shares.** It's proved that each is counted once, and that a share is its adults divided by its fish. On the monthly chart, the months and zones are proved, but the shares are only tested.
- **No trend comes from one landing.** It's proved that a finding needs enough fish and days, and that a change is a trend exactly when it's beyond its margin with any one day left out. The margins and the warning about seasons are only tested.
- **A trend counts only if its checks bear it out.** It's proved exactly when one counts, that each check pairs the right fish of those that it's given, and exactly when too few match. The checks' figures, with all the days and without each, are only tested, against a plain model.
- **The headline follows from the trends that count.** That's proved, except for the choice of "Too close to call". It's also proved that no rise or fall is announced unless the measured share near the reserve went that way, and that no change is announced unless its checks go its way whichever day is left out. Made-up bays test that none is announced where no ground changes, even after one more landing, and that zones with the same share in every month aren't told apart.
- **Each fish is in exactly one row and zone of "Year by year".** The years' first days, the empty shares, the baseline and the choice of the latest year are proved too. So is that a year's finding rests only on its own fish and the baseline's. Joining empty years, where the rows stop, a year's last day, and that later landings leave the baseline alone are only tested.
- **Each fish is in exactly one line of "At a glance".** The lines' counts and order are proved, and that they give the sheet's own findings. The order of a line's gears is only tested.
- **A change to one landing leaves the others alone.** It's proved that a landing's names stay listed, that a correction overwrites only the landing that was shown, that renaming changes only that name, and that a refused change changes nothing. Undo straight after a removal is proved to work, and a later one never to pool the landing with another name's, or to double one that was added again unchanged. Saving, backups, the forms, half-typed entries and two tabs at once are only tested.
- **A saved book is replaced only after a yes.** That's proved of restoring a backup and of starting afresh. That nothing else writes over a damaged book is only tested.
- **No two landings have the same mark.** It's proved that correcting, renaming, removing and Undo change no mark, and that a file changes no landing and brings back no removed mark. A row with a new mark is proved to be added with it, and a file that repeats a mark to be refused. The rows that are said to differ are proved to be just those that do. That the form gives each landing a mark, that a file with new marks adds no unmarked copies, and the counts that the page gives are only tested.
- **The same file counts once.** It's proved that every row that was read is taken or skipped, that adding them again adds nothing, and which rows are skipped in a file without marks. A book's cells are proved to read back unchanged in any book that lists their names, if no name is empty and no day is still to come. Turning cells into text and back, that a book's own file repeats no mark, and skipping unmarked rows among marked ones are only tested.

No proof covers what's drawn or said, or that the page gives the rules the right book and date. Page tests read back the main figures and drawings, and compare them with answers worked out by hand. Most proofs are about calls that return, and don't rule out a panic. They rely on Stet's libraries, and the one about replacing a book on its experimental model of a page. That a margin is never negative is checked on every call, and the proof about rises and falls uses that.

The page has been tried only in Chromium, with simulated touch. The printed sheet has been looked at as a PDF but not on paper, and no test covers where its pages break.

## Rules

### Landings

- A landing is the lengths of one species from one catch. Lengths run from 1 to 500 cm, to the millimetre, and days from 1980 to today.
- Commas may come between lengths, but 24,5 and 24,50 are refused, since each could be one number with a decimal comma. Limits has the slips that aren't caught.
- The form starts with a species, ground or gear chosen only if the book lists just one.
- Lengths are typed, or tapped on the measuring board. That runs to twice the adult length, rounded up to a ten, and at most to 500 cm. No tap moves it.
- A name may be typed in any capitals, but one that's spelled exactly as a listed name always means that one. A name can't be removed while it has landings, or be changed to another that's listed.
- A half-typed landing, or the village's details, outlasts a reload or a closed tab, and is back when its form is opened again. Limits gives one exception. A half-typed name in Set-up isn't kept.
- A half-typed correction is offered only on the landing that it was begun on. After a restore or a fresh start it's offered on none, but is shown at the top of the page, to copy or discard. So is one whose landing a reload has undone, in the example or where the browser couldn't save it.
- A correction is refused if its landing has meanwhile been changed or removed.
- Undo puts a removed landing back, unless it's already back. If Set-up's lists or another landing have been changed meanwhile, it offers the landing on the form, to have its names chosen again. It does so too if one just like it has been added with another mark, since that may be another boat's.

### Saving and files

- If the browser can't save the book, the page says so, and has the browser ask before it's left.
- If the saved book can't be read, or has a part that the page doesn't know, the page says so. It offers the exact saved text as a download, and no backup or CSV. Every change is refused until someone agrees to start afresh or to restore a backup. Once mended, the text can be restored from a file that says `{"length_book": TEXT}`.
- Restoring a backup replaces the whole book, which then forgets later corrections and removals.
- A backup of the example says so inside, and is refused, whatever has been changed in the example. Each download's name has the date, and the example's start with "made-up".
- Each landing that's entered gets a random *mark*, by which every book knows it. That stays with it through correction, renaming, Undo and backups. It fills the CSV's sixth column, `mark`, where any text is taken for one, so leave that empty in a row that's typed by hand.
- A CSV file adds nothing if it isn't UTF-8, if a row is wrong, or if two rows have one mark.
- A row whose mark the book has, or has removed, is skipped whatever else it says. The page counts those, and names the rows that differ from the book's landing. Any other marked row is added with its mark.
- A row without a mark is skipped if it's exactly like a landing in the book, one row for each landing. A landing whose mark is in the same file already has its row, so it doesn't count for that.

### Growing up

- Classes are 1 cm wide, or 2 cm for an adult length from 35 cm, or 5 cm from 80 cm. Each includes its lower edge.
- A month needs 30 fish from 2 days, or it stays in its place, hatched and empty. Evidence is always counted in days, since one day's boats meet the same shoals, and a landing may be entered in parts.
- On a month's histogram, a count that would be level with its neighbour's goes a line higher. A histogram that's too narrow even for that scrolls.
- A hump has 6 or more fish, between clear dips in the smoothed counts.
- A group has humps in 4 or more months, each at most 3 after the last. It has to grow by 3 classes along the straight line that fits best, from its first month to its last, and still has to with any one month left out. Its line, rate and "Adult by" use all its months.
- Its fish also have to keep far closer to it than if they were dealt out among its months by lot. A fish scores 4 in the class of its month's hump, 3 in the next, and so on down to 0. The total has to be more than 4.5 standard deviations above the lot's, whichever one month is left out of both. Where a month's days differ more than separate fish would, as shoals do, the standard deviation comes from the days. The lot is worked out and never drawn, so the same book always shows the same groups.
- Other humps stay in their months, "not linked to a group". The whole bay and each zone are judged on their own fish.

### The finding

- Each species and gear has its own charts and finding, and Meeting gives them all. The *pooled* finding takes all the years since the closure together. A fish is adult from exactly its species' adult length, and the day of the closure counts as since.
- A share needs 50 fish from 5 days, or it's left empty. Its margin is an approximate 95% range, from a jackknife over the days.
- A change is a trend if it's beyond its margin, and still is with any one day's fish left out of all four shares.
- The page warns if the four cover different months of the year, or have them in such different amounts that this alone would move a change by half its margin.
- Like for like pairs each ground and month of the year before the closure with the same since, with the years on each side pooled. A zone's figure is the mean of its pairs' changes in share. The difference is near minus far, both worked out again from only the calendar months, such as March 2024, in which both zones have a landing.
- Month for month pairs the zones in each calendar month in which both have fish, and takes the near share minus the far. A month is split at the day of the closure, or for a year's finding at that year's first day. The figure is the mean gap since, minus that before.
- In both checks, a pair weighs as much as the smaller of its two counts of fish. If a mean's weights total under 50, too few fish match.
- A trend near the reserve has to pass like for like, and one in the difference has to pass both checks. To pass, the figure has to go the same way and be at least half as large, before rounding. Exactly half counts, with an allowance of 10⁻¹² for the computer's arithmetic.
- It has to pass again with any one day left out of both the change and the figure, as though that day had never been fished. The minimum of 50 isn't applied again, but if nothing then matches, it fails. The figures that are shown are those of all the days.
- A trend that fails is set aside, and the page gives the first reason of like for like, month for month, and resting on one day's landings.

If a share is empty, the headline is "Too few fish to say yet". Otherwise the trends that count decide it:

| Near the reserve | The difference | Headline |
|-|-|-|
| up | up | Larger fish are returning beside the reserve |
| up | down or none | Adults are up, but it may not be the reserve |
| down | up | Adults are down, though less so beside the reserve |
| down | down or none | Adults are down beside the reserve |
| none | up | Adults are holding up better beside the reserve |
| none | down | Adults are doing better away from the reserve |

If neither counts but one was set aside, it's "The catches are too unlike to compare". If neither is a trend, it's "Too close to call" where one is beyond its margin with all the days, and otherwise "No clear change beside the reserve".

### Year by year

- Year 1 starts on the day of the closure, and each later year on its anniversary. A 29 February anniversary falls on 1 March in other years. A year is "so far" until its last day has passed, by the device's clock.
- There's a row for before the closure, and one for each year up to that of the species and gear's last landing. Neighbouring years with no landings share a row.
- The *baseline* is the first row with both shares. It and earlier rows get no finding. Each later row with both is compared with it by all the rules above, as though the book held only those two rows' landings. Any other says "Too few".
- If the baseline is a year since the closure, every yearly headline says which, and no yearly evidence is labelled "before the closure".
- The *latest year* is the last compared year that has ended, or if none has, the first, however good any looks. Its headline stands beside the pooled one, and Meeting always gives its evidence.
- The picture's margins are those of the single shares, cut off at 0% and 100%, and no line crosses an empty share. Near is a filled circle on a solid line, and far a hollow square on a dashed one. On a phone, a picture of more than twelve rows scrolls.

### At a glance

- Meeting starts with a line to read aloud for each species that has a landing, which counts all its fish. The one with the most comes first, and ties go by name, whatever its capitals.
- A line gives each gear by itself, with its count, starting with the one that has the most fish. It has no headline or share for them together, since a change of gear alone could look like larger fish returning.
- Each gear has its pooled headline, its latest year's number and headline, and both zones' shares in the baseline and in that year. With no latest year it says "No year can be compared yet", and gives no shares.
- It follows the book and today's date, and nothing that was chosen or opened on another page.

## Limits

The brief gives no numbers, so the thresholds are this page's own, and no fisheries scientist has checked them.

### Of the finding

- With too few lengths from before the closure there's no pooled finding, and whatever the reserve had done by the baseline can't be seen.
- Changes are in percentage points, so a rise all over the bay can pass for the reserve's, and Meeting's cautions don't say so. Adults that triple from 25% to 75% near and from 5% to 15% far give "Larger fish are returning".
- A change of grounds can hide a real fall, with no warning, since only a trend in the four shares is checked.
- The reserve can get no credit unless both zones are measured in the same months, before the closure and since. One landing can be what brings the matching fish up to the minimum.
- The margins don't allow for good and bad years, or for fishers picking out big fish.
- No allowance is made for the number of years, so one among many may look clear by luck, as Meeting says. An odd baseline colours every one of them.
- A year that has ended may have been measured in only one season. Only like for like and the warning about seasons guard against that.
- "At a glance" gives no margins or warnings, not even the one about seasons. They're in the panels below it.
- With ten years and 7,000 landings of one species and gear, Meeting has taken from 0.6 to about 4 s to open on desktop machines, and is slowest with a long baseline. With twenty years and 20,000, it took 17 s.

### Of entering and gathering

- "24. 5" and "24, 5" are each two fish, of 24 cm and 5 cm, and so is "24,5." with a point after it. The form asks only about a fish that seems too long.
- A landing that Undo puts on the form is lost by a reload before any typing, or by "Continue here".
- A CSV that's cut short can add a false landing, which the whole file then doubles.
- A CSV in millimetres is taken without a question.
- Under six headings, a hand-typed row that ends `31,35` takes 35 for its mark, and so loses a fish.
- Neither a correction nor a removal travels between books, so make it in each. The page names a row that differs, but says nothing of one that's missing.
- Older landings and the rows of a five-column file have no mark. If one is corrected or removed in the gathered book, the phone's next file brings the old one back. Two that are exactly alike, from two phones, count once.
- Marks are random UUIDs, so two could match by a vanishingly small chance.
- A backup with a misspelt field is restored without that field, and with no warning. Damage that leaves a valid book, such as one changed digit, isn't noticed either.
- A correction that was half typed before a restore by an earlier version of the page can still be offered on the wrong landing, until it's discarded or the book is restored again.
- If the browser is killed seconds after a book is begun, it may reopen at the example, with "Back to our book".
- The example's fish can pass for real ones. Its "The reserve" prints with no "made-up" label, and its CSV can be added to a book that lists the same names. A backup from before backups said where they came from can't be told from a village's.

### Of groups

- Young that grow by more than a tenth of their adult length plus a class in a month aren't followed, and the page doesn't say why.
- Fish that stop growing wear their group away. Its rate falls as the months go by, and in the end it's no group.
- Fish that grow by one class a month take five months to show.
- One landing of 29 fish, and one fish on another day, fill a month and can make a hump. That can't be all that shows a group's growth, but it can be its fourth month or bridge a gap.
- A real group can be missed if it has been seen for few months or on few days, has few fish, is widely spread, or lies among other fish or close behind another group. So a zone may lack a group that the whole bay shows, and a group may come or go as landings are added.
- A false group is likelier with a wide, flat spread of lengths (5 of 1,000 three-year books that span 60 classes), or with shoals that are measured on few days. Growth can't be told from boats that turn to larger fish month by month, or that meet one shoal all month.
- A group is judged whole, so its line can run on through humps that are only luck, once its young are no longer caught or have merged with older fish. That affects its rate, and makes its late end and its "Adult by" the least sure, as the page says. In two-year nursery books, whose young vanish each December, the first line ran on in 823 of 1,000, and got an "Adult by" in 486.

These figures are for the made-up books in site/src/rules/bays.tests, numbered 1 to 1,000. A *steady* book has the same spread every month. In a *nursery* book half the fish are such, and half are young that grow by 1 cm a month from each January. A *shoaling* book is steady too, but each day's fish are one shoal of about one size. All have 40 fish a month, on 4 days, unless the row says otherwise.

| Book | What it showed | Of books 1 to 20 | Of 1,000 |
|-|-|-:|-:|
| Steady, 3 years, at 30, 40 or 60 fish a month | a false group | 0 each | 2, 3 and 0 |
| Steady, 10 years | a false group | 0 | 9 |
| Shoaling, 3 years | a false group | 0 | 2 |
| Shoaling, 3 years, on 2 days a month | a false group | 1 | 26 |
| Nursery, 1 year | a false group beside the young | 0 | 1 |
| Nursery, 1 year | no group for the young | 0 | 0 |
| Nursery, 6 months | no group for the young | 1 | 19 |
| Nursery, 5 months | no group for the young | 7 | 377 |
| Nursery, 4 months | no group for the young | 19 | 994 |

## Working on it

    stet prove --thorough && stet test --thorough --scripts
    stet release        # writes the site to site/dist

The rules and their claims are in site/src/rules, which has no vars or views, and the lemmas are in its proofs/ folder. To follow a finding, start at finding.stet, which picks the headline from comparison.stet's four shares, checks.stet's figures and trends.stet's weighing of them. The code calls the difference the *lead*, and one species with one gear a *sample*. The views are in site/src/views, and site/src/shelf.stet keeps the books. Tests get their books from rules/fixtures.tests, open the page with views/visits.tests, and use it with views/steps.tests.

Of Stet's parts, it uses the look, icons, tabs, dialog, toasts, tooltips, list_keys, uploads, drafts and extra/data_table. It leaves combobox and menus, since a village's lists are short and a plain select suits a phone. It leaves extra/zoomable, since the charts scroll beside a fixed scale and keep their lettering's size. "At a glance" is a list and not a data_table, since its lines are read aloud and a species may have several gears under it. That part's groups fold and draw only the rows in view, which wouldn't suit paper. There's no part for charts.

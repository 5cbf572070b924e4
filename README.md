# Village Fish Length Book

A log of measured catches, for a village that has closed part of its bay and wants its own evidence before it votes. It follows each year's young fish as they grow, and shows whether larger fish are returning beside the reserve. It runs in the browser with no server. It's written in Stet, whose pages are experimental.

    stet run --watch    # serves the page, and needs Node 22.15 or later
    stet prove --thorough && stet test --thorough --scripts
    stet release        # writes the site to site/dist

## Using it

A first visit opens a made-up village, in which nothing is kept. Press **Start our own book**, and then:

- **Set-up** takes the day of the closure, the species with their adult lengths, the grounds and the gear. The book lives only in this browser, so download a backup there now and then.
- **Add a landing** takes the lengths of one species from one catch. Type them, or tap the measuring board, which no tap ever moves. A landing that's half entered outlasts a reload or a closed tab, and is back when its form is opened again, except as Limits says of Undo. So are the village's details, but not a name that's half typed in Set-up.
- **Growing up** draws each month's lengths, and links their humps into groups.
- **The reserve** compares the share of adults near and far, before and after, and checks that like for like and month for month. It does so for all the years pooled, and year by year, where any compared year's evidence can be opened.
- **Meeting** puts every finding on a sheet to print, with each one's years and the latest year's evidence. It starts with "At a glance", a line for each species to read aloud.
- **Landings** lists them all, to correct or remove. It also writes and reads CSV, to gather several phones' landings in one book. A file with a row that can't be read adds nothing, and what the book already has is skipped.

## Limits

The brief gives no numbers, so the thresholds below are this page's own, and no fisheries scientist has checked them. A village with too few lengths from before its closure gets no pooled finding. Its years are compared with its first full year, so whatever the reserve had done by then can't be seen.

- **Changes are in percentage points,** so a bay-wide rise can look larger where adults were already commoner. If adults triple everywhere, from 25% to 75% near the reserve and from 5% to 15% far away, the finding is "Larger fish are returning".
- **The zones have to be measured in the same months,** both before the closure and since, or the reserve can get no credit. One landing can be what brings the matching fish up to 50, though it can't be all that shows the change.
- **No allowance is made for the number of years.** Each is judged by itself, so one among many may look clear by luck, as Meeting says. They all share one baseline, so an odd baseline colours every one of them.
- **A year that has ended may still have been measured in only one season.** Like for like and the warning about seasons are what guard against that.
- **"At a glance" gives no margins or warnings,** such as the one about seasons. They're in the panels below it.
- **A group's line stays whole,** even where its fish stop standing out (see "Telling a group from luck"). Its late end and its "Adult by" are the least sure, and the page says so beside the groups.
- **A month needs 30 fish from 2 days.** One landing of 29 fish, and one fish on another day, fill a month and can make a hump. It can't be all that shows a group's growth, since a group has to grow, and to pass the test of luck, without that month. It can still be a group's fourth month, or bridge a gap, and it counts towards the group's line, rate and "Adult by".
- **A slow group takes longer to show.** Fish that grow by one class a month need five months, since they have to grow by 3 classes without the first or the last.
- **Older landings have no mark,** and nor do the rows of a five-column file, so they're known only by what's in them. If one is corrected or removed in the gathered book, the phone's next file brings the old one back. Two that are exactly alike, from two phones, count once.
- **A restore that an earlier version of the page made left no trace.** A correction that was half typed before one can still be offered on the wrong landing, until it's discarded or the book is restored again.
- **A correction doesn't travel.** A book keeps its own version of a marked landing, so correct it in each book that has it. Restoring a backup replaces the whole book, which then forgets later corrections and removals.
- **Only the example's backup is refused.** One that was made before backups said where they came from can't be told from a village's. The example's CSV can be added to a book that lists the same species, grounds and gear, whose sheet then has no "made-up" label.
- **The example's "The reserve" prints with no "made-up" label.** Only Meeting has one on paper.
- **A CSV that's cut short can add a false landing,** which the whole file then doubles.
- **A CSV in millimetres is taken without a question,** though the form asks about a fish that seems too long.
- **A hand-typed row that ends `31,35` takes 35 for its mark,** and so loses a fish.
- **"24. 5" and "24, 5" are each two fish,** of 24 cm and 5 cm.
- **A removal doesn't travel between books,** and the page doesn't say so.
- **A backup with a misspelt field is restored without that field,** and with no warning.
- **A landing that Undo puts on the form is lost** by a reload before any typing, or by "Continue here".
- **A change of grounds can hide a real fall,** since only the trends in the four shares are checked like for like.
- **Young that grow by more than a tenth of their adult length plus a class in a month aren't followed,** and the page doesn't say why.
- **Fish that stop growing wear their group away.** Its rate falls as the months go by, and in the end it's no group.

## The rules that it keeps

They're in site/src/rules, which has no vars or views. The lemmas are in its proofs/ folder. Of each rule, only the part in the middle column is proved.

- A *sample* is the landings of one species with one gear.
- Its *four shares* are the shares of adults in the two *zones*, near and far, before the closure and since. The *lead* is how much more the near share rose than the far one.
- A *trend* is a change too large to be the luck of the catch. It *counts* if it also shows *like for like*, with each ground set against itself in the same month of the year, and still does with any one day left out. A trend in the lead has to show *month for month* too, with near set against far in each calendar month. The trends that count decide the headline.
- A *row* of "Year by year" is a year of the closure, or the time before it. It's *full* when it has both zones' shares.
- A *mark* is the random code that a landing is known by in every book.

| Rule | Proved | Only tested |
|-|-|-|
| Different gear is never treated as alike | Each landing is in exactly one sample, which has all the book's landings of that species and gear and no others. Renaming never pools two gears, species or grounds. | That the page draws each chart and finding from one sample, the chosen one. |
| Every fish is in exactly one length class | Each length has one class, and each landing one month. A month has just its own landings from the chosen grounds, and the months add up to all their fish. Each class's count is right. A shown month's bars have all its fish, and lie within the chart's range. | The width of a species' classes. Reading lengths that are typed in any way but the page's own, which is "24 31.5". |
| Thin months stay empty | A month has nothing to draw exactly when it has under 30 fish or under 2 days, so one landing never fills it. It then has no bars or humps, and keeps its place in the calendar. | That it's drawn hatched. |
| A group is made of real fish | A hump counts the 6 or more fish of its month that are in its classes. No fish is in two humps, and no hump is in two groups. A group runs only through real humps of shown months: 4 or more months, each at most 3 after the last. It has passed the test of growth with all its months, and with each one left out. | Where humps are split, and which are linked. That the test of growth takes 3 classes. The proofs would allow finding no hump or group at all. |
| Luck isn't called a group | Every group has passed the test of luck, on the months of the chosen grounds. That test is never given an empty month. | The split of each month into days, and the test's own arithmetic, against a plain model. That a bay whose spread never changes seldom shows a group, even if its fish shoal, and that young who grow up together still do. That one landing makes no group where the other months are all alike, or only go up and down by a class. That the order of the landings makes no difference. |
| Each fish is in the right one of the four shares | Each share has just the landings of its zone and its side of the closure, tallied by day. Each fish and each adult of a sample is counted once. A share is its adults divided by its fish. | The monthly shares on the chart, though their months and zones are proved. |
| No trend comes from one landing | A finding needs 50 fish from 5 different days in each of the four shares. Given those, a change is a trend exactly when it's beyond its margin, and still is with any one day's fish left out of all four. A headline of a rise or a fall, or of one zone doing better, also has a like-for-like figure that goes that way with each day left out. | The margins, and the warning about seasons. That the figures with a day left out are those of a book that never had it, against a plain model. That where no ground changes, no one more landing brings a headline of a change. |
| No rise or fall is announced unless the same grounds in the same months bear it out | A trend counts exactly when its like-for-like figure, and for the lead its month-for-month one too, goes the same way and is at least half as large, with all the days and with each one left out. A headline of a rise or a fall, or of one zone doing better, always has a like-for-like figure that goes that way. It's "too unlike" exactly when there's a trend and none counts. Each ground and month is compared on all its own fish and no others, and a zone has no figure exactly when under 50 fish match. | The like-for-like figures themselves, against a plain model: the weighted mean, and that each is worked out from the right zone and months. That a bay in which no ground changes gets no headline of a change. The words for what was set aside. |
| The reserve gets no credit for a rise that the far grounds match | The headline is "Larger fish are returning" exactly when both the near share and its lead have an upward trend that counts. A downward trend near the reserve that counts is always called a fall. Every other headline of a change needs a trend that counts too. A rise or a fall is never announced unless the measured share near the reserve went that way. A headline of one zone doing better always has a month-for-month figure that goes that way, with all the days and with each one left out. Each month's gap is from all the fish that it's given of that month, zone and side of the closure, and no others. There's no figure exactly when under 50 fish match on either side. | The month-for-month figure itself, against a plain model. That where both zones have the same share in every month, neither is said to have done better. When it's "too close to call", and the words for each headline. |
| Every fish is in exactly one row and zone, year by year | A year has the days from its anniversary until the next. The rows start with the time before the closure, and have no gap or overlap. Each landing is in exactly one, each zone of a row has just its own fish, and together they add up to the sample's. A row of several years has no fish. A share is empty exactly when it has under 50 fish or 5 days. | That neighbouring empty years do share a row, and that the rows stop at the last landing. The last day that's given for a year. The table and the picture, and that no line crosses an empty share. |
| A year's finding rests only on its own fish and the baseline's | The baseline is the first full row, and just the later full rows get a finding. Each is worked out by the rules above, from just those two rows' landings, split at the year's first day. While those landings and Set-up stay the same, it's worked out from the very same fish, whatever is done to other years' landings. | That changing a later year's landings leaves the baseline, and the finding that's shown, as they were. The findings, against a plain model. The words that name a baseline since the closure. |
| The latest year is never chosen by how good it looks | It's the last compared year that has ended, or if none has, the first. There's none exactly when no year is compared. | That the page gives it today's date, and that Meeting shows it whatever was opened. |
| Every fish is in exactly one line of "At a glance" | Each species that has a landing has one line, and no other species has any. A line counts just its own species' fish, of every gear, and the lines add up to the book's. They go by most fish, and then by name. A line has just the findings that its species has on the rest of the sheet, each from all the landings of one gear and no others. | The words and shares that are drawn, and the order of a line's gears. That the page gives it the book as it stands, whatever was chosen elsewhere. |
| No landing is lost by accident | A landing's species, ground and gear stay listed. Adding, correcting or removing a landing leaves the others alone, and a correction overwrites only the landing that was shown, with the same mark. Renaming keeps every landing, and changes only that name in it. Undo straight after a removal gives the landing back. A later Undo may be refused, but never pools it with another species, ground or gear, or doubles it if it has been added again unchanged. A refused change changes nothing. | Saving, backups' contents, refusing the example's backup, Undo's way through the form, and two tabs at once. That a form passes on what was typed, and keeps it until it's saved. That a half-typed correction is offered only on the landing that it was begun on. |
| A tap records the length that was aimed at | Nothing. | That the board stays where it is for sixty taps on five sizes of screen, and as notes and warnings come and go. Touch was only simulated. |
| A saved book is never replaced without a yes, even if it can't be read | The step that restores a backup or starts afresh is taken only after a yes. | That every other change is refused while the book can't be read, and that its download is exact. Damage that leaves a valid book, such as one changed digit, isn't noticed. |
| A marked landing counts at most once, and a file never undoes its correction or removal | No two landings have the same mark. Correcting, renaming, removing and Undo change no mark, and Undo never puts a landing beside one that has its mark. A file changes no landing, and a removed landing's mark stays removed. A row with a new mark is added with it. A file with no new marks adds no more than its unmarked rows. A file with one mark in two rows is refused. The rows that are said to differ are just those that do. | That a file with a new mark doesn't also add a second copy of a landing, or a removed one, without its mark. That the form gives each new landing a mark, and keeps a removed one's. Marks are random UUIDs, so two could only match by a vanishingly small chance. That three books which pass files round each have every catch once. The counts that the page gives. |
| CSV carries every landing, and a file counts once | The cells that a book writes read back as the same landings and marks, each once, in any book that lists their names. That's so long as no name is empty and no day is still to come. Once a file has been read, all of it is taken, and adding it again adds nothing. After a file without marks, the book has as many of a landing as it had, or as the file has if that's more. **A file that was cut short may not be noticed, and its last landing can then be wrong, or count twice.** | Which rows without a mark are skipped, in a file that also has marks. That a book's own file never repeats a mark. Turning those cells into a file's text and back, which is the csv library's work, and is tried on awkward names and marks. |

Most proofs are about calls that return, and don't rule out a panic. They rely on Stet's libraries, and the one about replacing a book on its experimental model of a page. That a margin is never negative is checked at run time, and the proof about rises and falls uses that.

No claim covers what a view draws. Page tests read back the main figures and drawings, and compare them with answers worked out by hand. The page has been tried only in Chromium, and the printed sheet has been looked at as a PDF but not on paper. No test covers where its pages break. With ten years and 7,000 landings of one species and gear, Meeting opened in 0.6 to 2.8 s on desktop machines, and was slowest with a long baseline.

## How it decides

- Lengths run from 1 to 500 cm, to the millimetre, and days from 1980 to today. A fish is adult from exactly its species' adult length. The day of the closure counts as after.
- Commas may come between lengths, but what could be one number with a decimal comma, such as 24,5 or 24,50, is refused.
- A name may be typed in any capitals, but one that's spelled exactly as a listed name always means that one.
- If the browser can't save the book, the page says so, and has the browser ask before it's left.
- If the saved book can't be read, or has a part that the page doesn't know, the page says so. It offers the saved text as a download, exactly as it is, and no backup or CSV. Every change is refused until someone agrees to start afresh or to restore a backup. Once mended, the text can be restored by putting it in a file as `{"length_book": TEXT}`.
- A half-typed correction is offered only on the landing that it was begun on. Once the book has been restored or started afresh it's offered on none, but is still shown at the top of the page, to copy or discard. So is one whose landing a reload has undone, in the example or where the browser couldn't save it.
- A backup of the made-up example says so inside, and is refused, whatever has been changed in the example.
- Each landing that's entered gets a random mark, which stays with it through correction, renaming, Undo and backups, and fills the CSV's sixth column, `mark`. Any text there is taken for a mark, so leave it empty in a row that's typed by hand.
- A row whose mark the book has, or has removed, is skipped whatever else it says. The page counts those, and names the rows that differ from the book's landing. Any other marked row is added with its mark. Two rows with one mark refuse the file.
- A row without a mark is skipped if it's exactly like a landing in the book, one row for each landing. A landing whose mark is in the same file already has its row, so it doesn't count for that.
- Undo puts a removed landing back, unless it's already back. If the lists in Set-up or another landing have been changed meanwhile, it offers the landing on the form instead, to have its names chosen again. It does so too if one just like it has been added with another mark, which may be another boat's or the same one typed again.
- Classes are 1 cm wide, or 2 cm for an adult length from 35 cm, or 5 cm from 80 cm. Each includes its lower edge.
- On a month's histogram, a count that would be level with its neighbour's goes a line higher. A histogram that's too narrow even for that scrolls.
- Evidence is counted in days, since one day's boats meet the same shoals, and a landing may be entered in parts.
- A hump has 6 or more fish, between clear dips in the smoothed counts. A group has to grow by 3 classes along the straight line that fits best, from its first month to its last, and still has to with any one of its months left out. It also has to pass the test of luck below. Its line, rate and "Adult by" use all its months. Older ages run together, so a line is least certain among the adults.
- Each of the four shares needs 50 fish from 5 days. Its margin is an approximate 95% range, from a jackknife over the days. It doesn't allow for good and bad years, or for fishers picking out big fish. The page warns if the four cover different months of the year, or have them in such different amounts that this alone would move a change by half its margin.
- Like for like, each ground and month of the year before the closure is paired with the same ground and month since, with the years on each side pooled. A zone's figure is the mean of its pairs' changes in share, each weighted by the smaller of its two counts of fish. If those weights total under 50, too few fish match. The difference is near minus far, both worked out again from only the calendar months, such as March 2024, in which both zones have a landing.
- A trend near the reserve, or in the difference, counts only if its like-for-like figure goes the same way and is at least half as large, before rounding. Exactly half counts, with an allowance of 10⁻¹² for the computer's arithmetic.
- It has to pass again with any one day's landings left out of both the change and the figure, as though that day had never been fished. The minimum of 50 isn't applied again, but if nothing then matches, it fails. A trend that fails only this is said to rest on one day's landings. The figures that are shown are those of all the days.
- Month for month takes each calendar month in which both zones have fish. One in which the closure begins is split at that day, or for a year's finding at that year's first day. A month's gap is the near share minus the far share, and its weight is the smaller of their counts of fish. The figure is the weighted mean gap since the closure, minus that before. If either side's weights total under 50, too few fish match. A trend in the difference has to pass this check as well, in just the same way, with all the days and with any one left out.
- The page says which trend was set aside and why. Where there are several reasons it gives the first of like for like, month for month, and one day's landings. The finding follows from the rest. If there was a trend and none counts, it's "The catches are too unlike to compare".

## Year by year

- Year 1 starts on the day of the closure, and each later year on its anniversary. A 29 February anniversary falls on 1 March in other years. A year is "so far" until its last day has passed, by the device's clock.
- Each species and gear has a row for before the closure, and one for each year up to that of its last landing. Neighbouring years with no landings share a row. Every fish is in exactly one row and zone.
- A share needs 50 fish from 5 days, or it's left empty, and no line in the picture crosses it. A row is *full* when it has both shares.
- The *baseline* is the first full row. It and earlier rows get no finding. Each later full row is compared with it by all the rules above, as though the book held only those two rows' landings. So a later year's landings never change a year's finding. A later row that isn't full says "Too few".
- If the baseline is a year since the closure, every yearly headline says which, and no yearly evidence is labelled "before the closure".
- The *latest year* is the last compared year that has ended, or failing that the unfinished one. How good it looks plays no part. Its headline stands beside the pooled one, and Meeting always gives its evidence.
- If the device's clock is behind the book, several compared years may be unfinished. When none has ended, the earliest is taken for the latest year.
- The picture's margins are those of the single shares, cut off at 0% and 100%. Near is a filled circle on a solid line, and far a hollow square on a dashed one. On a phone, a picture of more than twelve rows scrolls.

## At a glance

- Each species that has a landing gets one line, which counts all its fish, whatever the gear. The one with the most fish comes first, and ties go by name, whatever its capitals.
- **Gears are never pooled, even here.** A species that was caught with several has each gear's count, headlines and shares in its line, starting with the gear that has the most fish. It has no headline or share for them all together, since a change of gear alone could then look like larger fish returning.
- Each gear gives the pooled headline, the latest year's number and headline, and the near and far shares in the baseline and in that year. They're the same findings as on the rest of the sheet. With no latest year it says "No year can be compared yet", and gives no shares.
- It follows the book and today's date, and nothing that was chosen or opened on another page.

## Telling a group from luck

**A chain of humps is a group only if the fish keep far closer to it than they would if they were dealt out among its months by lot.** A fish scores 4 in the class of its month's hump, 3 in the next class, and so on down to 0. The total has to be more than 4.5 standard deviations above what the lot would give, whichever one month is left out of both the total and the lot. Where a month's days differ more than separate fish would, as shoals do, the standard deviation comes from the days. Otherwise the humps stay in their months, "not linked to a group". The whole bay and each zone are judged on their own fish. The lot is worked out and never drawn, so the same book always shows the same groups.

These figures are for the made-up books in site/src/rules/bays.tests, numbered 1 to 1,000. A *steady* book has the same spread every month. In a *nursery* book half the fish are such, and half are young that grow by 1 cm a month from each January. A *shoaling* book is steady too, but each day's fish are one shoal of about one size. All have 40 fish a month, on 4 days, unless the row says otherwise.

| Book | What it showed | Of books 1 to 20 | Of 1,000 |
|-|-|-:|-:|
| Steady, 3 years, at 30, 40 or 60 fish a month | a false group | 0 each | 2, 3 and 0 |
| Steady, 10 years | a false group | 0 | 9 |
| Shoaling, 3 years | a false group | 0 | 2 |
| Shoaling, 3 years, on 2 days a month | a false group | 1 | 26 |
| Nursery, 1 year | a false group beside the young | 0 | 1 |
| Nursery, 1 year | no group for the young | 0 | 0 |
| Nursery, 6 months | no group for the young | 1 | 19 |
| Nursery, 5 months | no group for the young | 7 | 377 |
| Nursery, 4 months | no group for the young | 19 | 994 |

- **It can miss** a real group that has been seen for only a few months, has few fish, is met on few of each month's days, is widely spread, or lies among other fish or close behind another group. So a zone may lack a group that the whole bay shows, and a group may come or go as landings are added.
- **It's fooled more often** by a wide, flat spread of lengths (5 of 1,000 three-year books that span 60 classes), and by shoals that are measured on few days. It can't tell growth from boats that turn to larger fish month by month, or that meet one shoal all month.
- **It judges a chain whole.** When real young are no longer caught, or merge with older fish, their line can run on through humps that are only luck, and that affects its last length, its rate and its "Adult by". In two-year nursery books, whose young vanish each December, the first line ran on in 823 of 1,000, and got an "Adult by" in 486.

## Stet's parts

It uses the look, icons, tabs, dialog, toasts, tooltips, list_keys, uploads, drafts and extra/data_table. It leaves combobox and menus, since a village's lists are short and a plain select suits a phone. It leaves extra/zoomable, since the charts scroll beside a fixed scale and keep their lettering's size. "At a glance" is a list and not a data_table, since its lines are read aloud and a species may have several gears under it. That part's groups fold and draw only the rows in view, which wouldn't suit paper. There's no part for charts.

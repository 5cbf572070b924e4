# Village Fish Length Book

A log of measured catches, for a village that has closed part of its bay and wants its own evidence before it votes. It follows each year's young fish as they grow, and shows whether larger fish are returning beside the reserve. It runs in the browser with no server. It's written in Stet, whose pages are experimental.

    stet run --watch    # serves the page, and needs Node 22.15 or later
    stet prove --thorough && stet test --thorough --scripts
    stet release        # writes the site to site/dist

## Using it

A first visit opens a made-up village, in which nothing is kept. Press **Start our own book**, and then:

- **Set-up** takes the day of the closure, the species with their adult lengths, the grounds and the gear. The book lives only in this browser, so download a backup there now and then.
- **Add a landing** takes the lengths of one species from one catch. Type them, or tap the measuring board.
- **Growing up** draws each month's lengths, and links their humps into groups.
- **The reserve** compares the share of adults near and far, before and after.
- **Meeting** puts every finding on a sheet to print.
- **Landings** lists them all, to correct or remove. It also writes and reads CSV, to gather several phones' landings in one book. A file is taken whole or not at all, and rows exactly like a landing in the book are skipped.

## Open questions

The brief gives no numbers, so the thresholds below are this page's own, and no fisheries scientist has checked them. A village with no lengths from before its closure gets the charts and the shares since then, but never a finding.

Should a real group's line be cut short where its fish stop standing out? Today it isn't (see "Telling a group from luck"), since that would also cut the true but faint end of a line among the adults.

## The rules that it keeps

They're in site/src/rules, which has no vars or views.

| Rule | Proved | Only tested |
|-|-|-|
| Different gear is never treated as alike | A sample has all the book's landings of one species and gear, and no others. | That each chart and finding is drawn from one sample. That two gears can't be pooled by renaming. |
| Every fish is in exactly one length class | Each length has one class. Each class's count is right, and a month's counts add up to its fish. | Reading typed lengths, and picking out a month's landings. |
| Thin months stay empty | Given its landings, a month has nothing to draw exactly when it has under 30 fish or under 2 days. One landing never fills a month. | That such a month keeps its place on the charts, hatched. |
| No trend comes from one landing | A group has humps in 4 or more different months, each at most 3 months after the last. A finding needs 5 landings near and 5 far, both before and after. A change counts only if it's still clear with any one day left out. | Finding and linking the humps. The arithmetic of the shares and margins that says what's clear, and of leaving a day out. |
| Luck isn't called a group | Nothing. | That a bay whose spread never changes seldom shows a group, and that young who grow up together still do. That the order of the landings makes no difference. |
| The reserve gets no credit for a bay-wide change | The verdict is "returning" exactly when the share near the reserve has an upward trend, and so has its lead over the far grounds. A downward trend near the reserve always gets a verdict of a fall. | The other verdicts, and the words for each. |
| No landing is lost by accident | A landing's species, ground and gear stay listed. Adding a landing leaves the others alone. A backup replaces the book only after a yes. | Saving, Undo, and two tabs at once. |

No claim covers what a view draws. Page tests read back the main figures and drawings, and compare them with answers worked out by hand. The page has been tried only in Chromium, and the printed sheet has not been checked on paper.

## How it decides

- Lengths run from 1 to 500 cm, to the millimetre, and days from 1980 to today. A fish is adult from exactly its species' adult length. The day of the closure counts as after.
- Classes are 1 cm wide, or 2 cm for an adult length from 35 cm, or 5 cm from 80 cm. Each includes its lower edge.
- Evidence is counted in days, since one day's boats meet the same shoals, and a landing may be entered in parts. Only the test of luck, below, counts each fish.
- A hump has 6 or more fish, between clear dips in the smoothed counts. A group has to grow by 3 classes, and to pass the test of luck below. Older ages run together, so a line is least certain among the adults.
- Each of the four shares needs 50 fish from 5 days. Its margin is an approximate 95% range, from a jackknife over the days. It doesn't allow for good and bad years, or for fishers picking out big fish. The page warns if the four cover different seasons.

## Telling a group from luck

**A chain of humps is a group only if the fish keep far closer to it than they would if they were dealt out among its months by lot.** A fish scores 4 in the class of its month's hump, 3 in the next class, and so on down to 0. The total has to be more than 4.5 standard deviations above what the lot would give, whichever one month's fish are left out of it. Otherwise the humps stay in their months, "not linked to a group". The whole bay and each zone are judged on their own fish. The lot is worked out and never drawn, so the same book always shows the same groups.

These figures are for the made-up books in site/src/rules/bays.tests, numbered 1 to 1,000. A *steady* book has the same spread every month. In a *nursery* book half the fish are such, and half are young that grow by 1 cm a month from each January. Both have 40 fish a month, unless the row says otherwise.

| Book | What it showed | Of books 1 to 20 | Of 1,000 |
|-|-|-:|-:|
| Steady, 3 years, at 30, 40 or 60 fish a month | a false group | 0 each | 2 each |
| Steady, 10 years | a false group | 0 | 17 |
| Nursery, 1 year | a false group beside the young | 0 | 1 |
| Nursery, 1 year | no group for the young | 0 | 0 |
| Nursery, 6 months | no group for the young | 1 | 1 |
| Nursery, 4 months | no group for the young | 12 | 489 |

- **It can miss** a real group that has been seen for only a few months, has few fish, is widely spread, or lies among other fish or close behind another group. So a zone may lack a group that the whole bay shows, and a group may come or go as landings are added.
- **It's fooled more often** by a wide, flat spread of lengths (11 of 1,000 three-year books that span 30 classes, and 46 that span 60), and where each day's fish come from a shoal of one size, since it counts them as caught separately. It also can't tell growth from boats that turn to larger fish month by month.
- **It judges a chain whole.** When real young are no longer caught, or merge with older fish, their line can run on through humps that are only luck, and that affects its last length, its rate and its "Adult by". In two-year nursery books, whose young vanish each December, the first line ran on in 823 of 1,000, and got an "Adult by" in 486.

## Stet's parts

It uses the look, icons, tabs, dialog, toasts, tooltips, uploads and extra/data_table. It leaves combobox and menus, since a village's lists are short and a plain select suits a phone. It leaves extra/zoomable, since the charts scroll beside a fixed scale and keep their lettering's size. There's no part for charts.

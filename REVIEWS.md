# Reviews

## 9 January 2027, at 6220216

**Tried,** on the built page in Chromium:

- 60 random books against a separate model of "At a glance" and its pooled and yearly headlines, with closures on 29 February and on either side of today's anniversary. All 240 findings agreed, and all ten headlines came up.
- The limits of days and lengths, odd ways to type lengths, odd names through CSV, two other languages and time zones, a 360 px screen, and printing 32 years.
- A double click on Remove, two tabs, a full store, half-typed forms across a reload and a restore, a file read twice, and files cut short.
- Large books of one species and gear. Meeting opened in 3 s with 7,000 landings, and in 17 s with 20,000 over twenty years.

In the cases below, Snapper are adult from 30 cm, and all are caught by Line. Edge and Reef are near, Point is far, and the closure is on 1 January 2024. "Edge, Mar 2023, 15 × 1" means a landing on each of the days 1 to 15, each of ten fish, of which 1 is 35 cm and the rest are 20 cm. Bugs 1 and 2 also have Point, Mar 2023, 12 × 4 and Point, Mar 2024, 12 × 4.

### Bugs, worst first

The figures in 1 and 2 follow the like-for-like rule as the ticket in 144eac9 words it, so the owner should see any change to that rule.

1. **One landing is enough to announce "Larger fish are returning".**
   - Input: Edge, Mar 2023, 15 × 1; Reef, Mar 2023, 3 × 7; Edge, Mar 2024, 3 × 1; Reef, Mar 2024, 15 × 7. No ground has changed, and Meeting rightly says "The catches are too unlike to compare". Now add one landing of twenty 35 cm fish at Edge, on 20 March 2024.
   - Right: no rise is announced. That landing is the only sign that any ground changed, and SPEC.md says that "no trend is claimed from a single landing".
   - Seen: "Larger fish are returning beside the reserve", both pooled and for Year 1, with no warning. Both like-for-like figures go from 0 to +23.
   - Even one fish can do it. Edge, Mar 2023, 12 × 4; Edge, Mar 2024, 12 × 4; Edge, Mar 2025, 24 × 9 gives "Adults are up, but it may not be the reserve". Add one 35 cm fish at Point, on 1 March 2025. An adult far away is no evidence for the reserve, yet the pooled headline becomes "Larger fish are returning beside the reserve", and the warning goes.

2. **The reserve gets credit for a rise that the far grounds match exactly.**
   - Input: Edge, Mar 2023, 12 × 4; Edge, Mar 2024, 12 × 4; Edge, Mar 2025, 24 × 9; Point, Mar 2025, 2 × 9.
   - Right: "Adults are up, but it may not be the reserve". Both zones have 40%, 40% and 90% in the same three months, and README.md's rule is that the reserve gets no credit for a rise that the far grounds match.
   - Seen: pooled, "Larger fish are returning beside the reserve", with a difference of +26, also +26 like for like, and no warning.
   - The headline is the same when the far zone has a full share in 2025: Point 5 × 10, and Edge 28 × 10 entered twice. "At a glance" then gives it above "40% before the closure, 100% in Year 2" for both zones.

3. **A CSV that's cut short adds a false landing, and the whole file then doubles it.**
   - Input: on a phone, enter "31 32 35 36" and download the CSV. Cut it off after `31 32 3`, so that the row has five cells under six headings, and no line end. Add it to another book, and then add the whole file.
   - Right: the cut file is refused, and the book ends with one landing. README.md says that a file is taken whole or not at all, and that a marked landing counts at most once.
   - Seen: "Added 1 landing" both times, with no warning. The book has "31 32 3", with a 3 cm fish that nobody measured, beside "31 32 35 36". A cut inside the mark also doubles the landing.

4. **A landing that Undo puts on the form is lost without a word.**
   - Input: remove a landing, remove an unused ground in Set-up, and press Undo and then "Check it". The form has the landing's day and lengths. Reload before touching a field, and press "Add a landing".
   - Right: they're back on the form. README.md says that a half-entered landing outlasts a reload, and Cancel does ask before it throws this one away.
   - Seen: the form is empty, and the landing is nowhere.
   - It's lost too if an earlier half-entered landing is offered on that form, and "Continue here" is pressed. That replaces the removed one without asking, and it isn't offered again.

### For the owner to decide

README.md names each of these gaps. I tried them, and each could hurt a user.

- **"At a glance" drops the warning about seasons.** The chair reads out "Larger fish are returning" while the panel below says that the season may explain it. Should the line carry the warning?
- **A rise all over the bay can pass for the reserve's.** Adults that triple everywhere, from 25% to 75% near and from 5% to 15% far, give "Larger fish are returning". Meeting's cautions don't mention it.
- **The example's CSV can be added to a real book** that lists the same names. Its 883 landings went in, and the sheet had no "made-up" label.
- **A hand-typed row that ends `31,35` loses a fish.** Under six headings, 35 is taken for the mark, and the page says only that the landing was added.
- **An unmarked landing doubles after a correction.** Once "24 81" is corrected to "24 31", the older file brings "24 81" back beside it.
- **A group's line can run on through luck.** Two-year nursery book 2 gives "Adult by May 2024" for young that were last caught in December 2023.
- **One landing of 29 fish, and one fish on another day, fill a month** and make a hump.

One gap isn't in README.md. A backup with a damaged field name is restored without a warning, though the same damage to the saved book is noticed. With `closed_on` misspelt, the day of the closure is dropped. With `marks` misspelt, the marks are, and the next CSV doubles those landings.

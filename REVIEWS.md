# Reviews

Bugs 1 and 2 of the first review, and 1 to 3 of the second, have since been mended. The rest still stand, as do the gaps for the owner.

## 9 January 2027, at 6220216

**Tried,** on the built page in Chromium:

- 60 random books against a separate model of "At a glance" and its pooled and yearly headlines, with closures on 29 February and on either side of today's anniversary. All 240 findings agreed, and all ten headlines came up.
- The limits of days and lengths, odd ways to type lengths, odd names through CSV, two other languages and time zones, a 360 px screen, and printing 32 years.
- A double click on Remove, two tabs, a full store, half-typed forms across a reload and a restore, a file read twice, and files cut short.
- Large books of one species and gear. Meeting opened in 3 s with 7,000 landings, and in 17 s with 20,000 over twenty years.

In the cases below, Snapper are adult from 30 cm, and all are caught by Line. Edge and Reef are near, Point is far, and the closure is on 1 January 2024. "Edge, Mar 2023, 15 × 1" means a landing on each of the days 1 to 15, each of ten fish, of which 1 is 35 cm and the rest are 20 cm. Bugs 1 and 2 also have Point, Mar 2023, 12 × 4 and Point, Mar 2024, 12 × 4.

### Bugs, worst first

The figures in 1 and 2 follow the like-for-like rule as the ticket in 144eac9 words it, so the owner should see any change to that rule.

1. **One landing is enough to announce "Larger fish are returning".**
   - Input: Edge, Mar 2023, 15 × 1; Reef, Mar 2023, 3 × 7; Edge, Mar 2024, 3 × 1; Reef, Mar 2024, 15 × 7. No ground has changed, and Meeting rightly says "The catches are too unlike to compare". Now add one landing of twenty 35 cm fish at Edge, on 20 March 2024.
   - Right: no rise is announced. That landing is the only sign that any ground changed, and SPEC.md says that "no trend is claimed from a single landing".
   - Seen: "Larger fish are returning beside the reserve", both pooled and for Year 1, with no warning. Both like-for-like figures go from 0 to +23.
   - Even one fish can do it. Edge, Mar 2023, 12 × 4; Edge, Mar 2024, 12 × 4; Edge, Mar 2025, 24 × 9 gives "Adults are up, but it may not be the reserve". Add one 35 cm fish at Point, on 1 March 2025. An adult far away is no evidence for the reserve, yet the pooled headline becomes "Larger fish are returning beside the reserve", and the warning goes.

2. **The reserve gets credit for a rise that the far grounds match exactly.**
   - Input: Edge, Mar 2023, 12 × 4; Edge, Mar 2024, 12 × 4; Edge, Mar 2025, 24 × 9; Point, Mar 2025, 2 × 9.
   - Right: "Adults are up, but it may not be the reserve". Both zones have 40%, 40% and 90% in the same three months, and README.md's rule is that the reserve gets no credit for a rise that the far grounds match.
   - Seen: pooled, "Larger fish are returning beside the reserve", with a difference of +26, also +26 like for like, and no warning.
   - The headline is the same when the far zone has a full share in 2025: Point 5 × 10, and Edge 28 × 10 entered twice. "At a glance" then gives it above "40% before the closure, 100% in Year 2" for both zones.

3. **A CSV that's cut short adds a false landing, and the whole file then doubles it.**
   - Input: on a phone, enter "31 32 35 36" and download the CSV. Cut it off after `31 32 3`, so that the row has five cells under six headings, and no line end. Add it to another book, and then add the whole file.
   - Right: the cut file is refused, and the book ends with one landing. README.md says that a file is taken whole or not at all, and that a marked landing counts at most once.
   - Seen: "Added 1 landing" both times, with no warning. The book has "31 32 3", with a 3 cm fish that nobody measured, beside "31 32 35 36". A cut inside the mark also doubles the landing.

4. **A landing that Undo puts on the form is lost without a word.**
   - Input: remove a landing, remove an unused ground in Set-up, and press Undo and then "Check it". The form has the landing's day and lengths. Reload before touching a field, and press "Add a landing".
   - Right: they're back on the form. README.md says that a half-entered landing outlasts a reload, and Cancel does ask before it throws this one away.
   - Seen: the form is empty, and the landing is nowhere.
   - It's lost too if an earlier half-entered landing is offered on that form, and "Continue here" is pressed. That replaces the removed one without asking, and it isn't offered again.

### For the owner to decide

README.md names each of these gaps. I tried them, and each could hurt a user.

- **"At a glance" drops the warning about seasons.** The chair reads out "Larger fish are returning" while the panel below says that the season may explain it. Should the line carry the warning?
- **A rise all over the bay can pass for the reserve's.** Adults that triple everywhere, from 25% to 75% near and from 5% to 15% far, give "Larger fish are returning". Meeting's cautions don't mention it.
- **The example's CSV can be added to a real book** that lists the same names. Its 883 landings went in, and the sheet had no "made-up" label.
- **A hand-typed row that ends `31,35` loses a fish.** Under six headings, 35 is taken for the mark, and the page says only that the landing was added.
- **An unmarked landing doubles after a correction.** Once "24 81" is corrected to "24 31", the older file brings "24 81" back beside it.
- **A group's line can run on through luck.** Two-year nursery book 2 gives "Adult by May 2024" for young that were last caught in December 2023.
- **One landing of 29 fish, and one fish on another day, fill a month** and make a hump.

One gap isn't in README.md. A backup with a damaged field name is restored without a warning, though the same damage to the saved book is noticed. With `closed_on` misspelt, the day of the closure is dropped. With `marks` misspelt, the marks are, and the next CSV doubles those landings.

## 9 January 2027, a second look, at 767db5c

The code is the same as above, so those four bugs stand. This review looked where that one didn't.

**Tried,** on the built page in Chromium:

- Growing up, with batches that grow at known rates, fish that stop growing, and four six-year books of overlapping year classes. In those four, each year's young got a group of their own.
- The measuring board by mouse and by simulated touch, at five screen sizes. Half-typed corrections across a restore and a renaming, one draft in two tabs, a double click on Save, Escape pressed again and again, and eight Undos in a row.
- Killing the browser a second after a save. No landing was lost, though a book that was only seconds old reopened at the made-up village, with "Back to our book".
- Backups that contradict themselves, a backup too large to save, and a second tab beside one that couldn't save.
- Speed, with about 7,000 landings. Growing up opened in 1.3 s at most, and Meeting in 2.6 s with 48 pairs of species and gear.

Unless a case says otherwise, it has the names, closure and shorthand of the review above. "A month around 28" means a landing at Edge on each of the days 1 to 4, each of two 27 cm fish, six of 28 and two of 29.

### Bugs, worst first

1. **After a restore, a half-typed correction overwrites a different landing.**
   - Input: on a phone with an empty book, enter Snapper "31 32 33". The gathered book has one landing, Wrasse "11 12 13" from Point by Net. Add the phone's CSV to it, and download its backup. On the phone, begin correcting the Snapper to "31 32 33 34", and reload without saving. Restore the backup. Press Correct on the Wrasse, then "Continue here" and "Save landing".
   - Right: the correction is offered on the Snapper landing or on none, and the Wrasse stays. README.md says that no landing is lost by accident, and that a marked landing counts at most once.
   - Seen: the Snapper's form offers nothing. The Wrasse's says "You typed this earlier", and "Continue here" replaces its day, species, ground and gear as well as its lengths. After saving, the Wrasse is gone, with no Undo, and the Snapper catch is there twice, as "31 32 33" and "31 32 33 34". The gathered book's CSV doesn't bring the Wrasse back: its row is skipped as one that differs.

2. **One landing makes a group, with a growth rate and an "Adult by".**
   - Input: January to May 2025 are months around 28, 27, 28, 27 and 28. There's also one 20 cm fish on 2 August. Growing up rightly shows no group. Now add one landing of twenty-nine 31 cm fish, on 1 August.
   - Right: still no group. The fish ended May as long as they began January, so that landing is the only sign of growth. SPEC.md says that "no trend is claimed from a single landing", and README.md that just such a month "can't carry a group".
   - Seen: "Group A. 28 cm in Jan 2025 → 31 cm in Aug 2025. About 0.5 cm a month. Adult by Aug 2025."
   - Six fish are enough if August is already shown. In place of the 20 cm fish, give it ten 12 cm fish on each of the days 1 to 4. One landing of six 31 cm fish on the 5th then makes the same group.

3. **The measuring board slides under the finger, and a tap records a fish 10 cm too short.**
   - Input: on a touch screen of 360 × 740, press "Add a landing" and choose Snapper. Tap the middle of 35, and tap that same spot 13 more times, 0.7 s apart.
   - Right: fourteen fish of 35 cm. The board is for counting fish by tapping, so it has to stay where it is.
   - Seen: twelve of 35 cm and then "25 25", so two adults count as young. The board has by then moved down 22 px, and its buttons are 38 px high. It moves again about every twelve fish. Tapping 24 turned to 14 in the same way at 360 × 640, 390 × 844 and 412 × 915, but not at 1280 × 900.

4. **Young that grow fast are never followed, and the page gives untrue reasons.**
   - Input: the species is adult from 18 cm. January to June 2025 are months around 5, 8, 11, 14, 17 and 20, and there are no other fish.
   - Right: one group, at 3 cm a month, or else a sentence which says that this is too fast to follow. The ticket in 61f21cd says that young fish that plainly grow up together are followed, and that when there's no group the page "should say truly what it takes to get one".
   - Seen: "No group can be followed yet. That takes a hump that's seen in 4 or more months, is never missing for more than 2 in a row, and grows by 3 cm or more", and that more fish have to move up with it than luck could explain. This book meets all of that. With an adult length of 20 cm, the very same fish are a group. Neither the page nor README.md gives a limit on the speed of growth.

### For the owner to decide

I tried each of these, and each could hurt a user. README.md names the first two in part, and not the rest.

- **A removal doesn't travel, and nothing says so.** Enter a catch twice on a phone, gather its CSV, remove the double on the phone, and gather again. The gathered book keeps both, and says only that it skipped 1. A correction at least gets a warning.
- **Fish that stop growing wear their group away.** Months around 25, 26, 27, 28, 29 and then always 30 give "About 1.0 cm a month" after six months, and "About 0.1" after two years. After three years there's no group at all.
- **A change of grounds can hide a real fall.** Edge, Mar 2023, 18 × 4; Reef, Mar 2023, 6 × 10; Edge, Mar 2024, 6 × 1; Reef, Mar 2024, 18 × 7; and Point 12 × 4 in both. Each near ground lost 30 points, and both like-for-like figures say so. Yet the headline is "No clear change", and "Any change so far could be the luck of the catch", with no warning. That follows the ticket's rule, which checks only the trends that the pooled shares show.
- **A CSV in millimetres is taken without a word.** The form asks "Was one really…?", but a file doesn't. Edge and Point have 12 × 4 in both Marches, and Edge's 2024 rows say 200 and 350. Meeting then says "Larger fish are returning", from 40% to 100%.
- **A slip in a decimal adds a tiny fish.** "24. 5", "24, 5" and "24,5." are each saved as a 24 cm fish and a 5 cm one. Only fish that are too long get a question.
- **The example's "The reserve" prints with no "made-up" label.** Its notice is hidden in print, and only Meeting has a label of its own.

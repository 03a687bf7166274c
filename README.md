# Tuning In a Table

This page finds the clumps, gaps and rings that are hidden in a table of measurements. A table with
many columns is an object with many dimensions, and the page shows its shadow, with a dot for each
row. From most angles that's static. From a few it resolves into a shape, and you can tune that in
like a radio.

## Starting it

You need Stet, and Node 22.15 or later. Run this in the project's folder, and then open
http://127.0.0.1:8080.

    stet run --watch

To put the page on a host, run `stet release`, which writes the site to site/dist.

## Finding a shape

Copy this table, press **Paste a table**, paste it in, and press **Tune in**.

```
Kind,Length,Width,Height,Ribs
Whelk,34,20,13,12
Cockle,38,29,16,25
Limpet,50,33,25,25
Whelk,30,18,12,29
Cockle,54,38,21,18
Limpet,53,35,26,13
Whelk,58,35,23,30
Cockle,47,35,19,31
Limpet,36,25,19,26
Whelk,37,22,14,27
Cockle,37,28,15,34
Limpet,44,30,22,23
Whelk,56,34,22,13
Cockle,35,27,14,19
Limpet,33,23,18,32
Whelk,46,28,18,36
Cockle,59,41,23,28
Limpet,58,37,28,22
```

The page says "18 dots, 0 rows skipped", and the dots drift with no pattern. Now press **Seek**. In
a few seconds the dots fly into three clumps, each in its own color, and the page says "Saved 1
station."

A *station* is an angle that shows a shape. The card for Station 1 gives a signal of about 64 out of
100, and says "Sorts the dots by Kind". Its recipe is Height 36%, Width 34% and Length 30%. So the
three kinds differ in their proportions, and Ribs has nothing to do with it.

There are also three made-up samples, which are Seashells, Cheeses and Buttons. Each has two shapes
hidden in it.

## What else you can do

- **Paste a table** anywhere on the page, or open a CSV or text file in UTF-8, Windows-1252 or
  UTF-16 with a byte-order mark. It needs three columns of numbers that vary. Press Edit to mend it,
  or to tick the columns to measure.
- **Slide the dials,** or drag the cloud. The meter's signal rises as the dots clump or leave gaps,
  and with the sound on, the hiss gives way to a chord.
- **Press Scramble** to go back to static, and press a station's picture to tune to it again.
- **Touch up a station.** Tune to it, change the picture, and press "Keep this view" on its card.
- **Switch on "By ratio"** if your things run from small to large, so that size doesn't hide shape.
  Then 10 to 20 is the same step as 100 to 200.
- **Point at a dot** to read its row, and click to follow it as the object turns. Or Tab to the
  screen, and step from dot to dot with the arrow keys. Shift goes faster, and Escape lets go.

Your latest table, the switches and the stations are kept in the browser, and nothing is sent
anywhere.

The rest of this file gives [the rules](#the-rules),
[what's proved](#whats-proved-and-whats-only-tested), [the limits](#limits) and
[a map of the code](#the-code).

## The rules

The *cloud* is the table's complete rows as points, with every column scaled to the same *spread*,
or standard deviation. A *picture* is the cloud's shadow from one angle.

### Rows

- Each complete row is exactly one dot, and skipped rows are listed. The header and blank lines
  aren't rows.
- A row is complete if it has a number in each measured column, in the same unit as the rest of that
  column, and has no more cells than the table has columns. Extra cells are let by only if they're
  empty, and more than half of the rows have at least as many cells.
- The first row is taken for names if it has words over at least two columns of numbers, and over as
  many as it has numbers. A checkbox overrules that.
- A line above the header that's too short to name the columns of most rows is a title. It's listed
  as skipped, and isn't counted wherever a rule speaks of half of the rows.
- If such a line has three or more cells and is just above the measurements, the checkbox takes no
  row, and the editor says how many names and columns there are.
- A quoted cell may run over several lines, unless those lines look like rows of their own, as they
  do between two ditto marks. Then its quotation marks are just text. Whenever the editor reads
  several lines as one row, it says so and gives their numbers. That shows up a stray quote, as in
  `"Big`, that has joined a spoiled row to a later one.
- Two quotation marks on one line are read as CSV reads them, unless that leaves the row short and
  one of them is a ditto mark, with a cell to itself.

### Numbers and columns

- A unit may follow each number, in the singular or the plural, and $, €, £, ¥ or ₹ may come first.
- `1,200` is read with a decimal comma only if other cells, or semicolons between them, suggest it.
  One odd cell doesn't turn its column against the rest of the table, and its row is listed.
- A column such as "ID" starts out unmeasured. So does one that has a number, in its own unit, in
  fewer than half of the rows. Either can still be ticked. A column that never varies gets no dial.
- A saved table that can't be tuned without its mostly empty columns opens with them ticked. If it
  still can't be, its button opens it in the editor.

### The editor

- The editor's choices belong to one table, so that they never cost another a row. The text is still
  that table if more than half of its columns keep their names, and one of those keeps most of its
  cells. With no names, more than half have to keep most of their cells.
- For this, a name goes by its first word, and a change of unit in most columns counts as keeping
  their cells. A tick follows its column, by name or else by cells.
- The two ticks that can cost a row need more. The first row's stays only while that's the same row,
  or is mended above much the same rows. One on a column such as "ID" stays only while most columns
  keep their cells. A file is always guessed afresh.
- The page asks before Escape, a file or a reload throws away what you've typed. A file asks for a
  typed title too, and not for ticks alone.

### The picture and its signal

- Changing a column's unit changes neither the picture nor its signal. Numbers are read as exact
  decimals, and the unit is divided out before anything is rounded.
- If a conversion rounds its results, they're slightly different measurements, and the dots move by
  that much. The view, the colors and the stations stay, so long as no column's numbers move by more
  than about a quarter of its spread.
- Each axis is scaled to fit the screen, and a dot that's very far from the rest waits at the rim.
- A gap that's far wider than the rounding counts, and one measurement in two units doesn't. So a
  *thin* shadow, which is under 6% of a column's spread, reads 0 if its spread is no more than one
  step, and counts in full from two. An axis is only magnified to fill the screen if it counts.
- A column's *step* is the largest amount that divides every difference between its numbers, such as
  0.01 g. A view that mixes columns mixes their steps in the same way, and by ratio a step is
  stretched as the logarithm stretches it. Rounding alone spreads the dots by under a third of a
  step, and two stripes count in full from about six steps apart.

### Comparing by ratio

- A column that's by ratio counts as its logarithm. Each number is divided by its column's smallest
  before anything is rounded, and the logarithm is taken of that.
- A column can be by ratio unless a complete row has zero or less in it, or it has a degree sign. A
  degree sign is °, ℃ or ℉, and not º, and one in a skipped row's cell alone doesn't count. A column
  with both a degree sign and a zero gives the sign as its reason.
- Each station remembers its switches, and its starting view is scored with them too.
- Flipping a switch stops Seek, and any other turn carries on.

### Seek

- Seek saves a station only if it beats the starting view, and differs from those saved. It saves up
  to four at a press.
- The starting view is the one that's showing when Seek is pressed, and to beat it is to read higher
  on the meter. So from the clearest view there is, Seek saves nothing and says so.
- Two views differ if less than 70% of one picture can be predicted from the other, so a spun or
  mirrored copy doesn't. That has to hold both for the whole shadow and for the dots as they're
  drawn (up to 700 of them), so a copy that only moves one mistyped number's dot doesn't differ
  either. Each picture has its own switches.
- One discovery gets one station. So Seek also passes over a *repeat*, which is a view whose only
  shape lies along a direction that a station shows, with plain haze the other way. Stored stations,
  touch-ups and Undo aren't tested for that.
- The test for a repeat spins the picture to where it has least shape upward. It's a repeat if
  that's no more than a hunt finds in haze of that size, and one station predicts 70% of what's
  across. A view that pairs two stations' shapes, one along each direction, is new.
- Where some stations have other switches, each hunt searches twice, and once ignores them. A plain
  station can show a blur of the shape that ratios bring out, and would steer the search off it.
- A station is marked "could be chance" if a hunt in pure static of the same size scores about as
  well.

### Colors

- If a station sorts the dots by a column of words, that column's colors come in with it. They go by
  the dials and that station's switches, so they stay through a flip even if its clumps don't.
- A station sorts the dots by a column if a dot's nearest neighbor is nearly always in its group.
  Rows with the same numbers and the same word count once, and a word that only one row has is left
  out. A group of under five rows also needs clear room round it, a tenth of the screen wide.

### Touching up a station

- Only "Keep this view" and its Undo replace a station's angle or switches, and tuning to it then
  gives the picture that was kept.
- The button needs the picture to have come to a station, so that its card was marked as tuned. A
  flight that's cut short gives no button. It's away while the picture is exactly the station's,
  stays after a refusal, and is back after Undo.
- It takes the angle that's on the screen, even if that's still catching up with a dial, and ends a
  flip's glide at once. The station's score may fall, and a flip can change its "up from".
- A touch-up is refused, with the reason, if the view doesn't beat the station's starting view, or
  doesn't differ from another station. Its Undo is refused if the former view doesn't differ from a
  station that's been saved or moved since, or if the station has been forgotten. The owner wants
  these refusals.
- Undoing a touch-up undoes that station's later ones too.
- A touch-up shows a station that was hidden for being like the former view, unless it's like
  another too. A forgotten station doesn't come back if one has been moved onto its view.

### Editing a table

- A table is an *edit* of the one that's showing, or of your own that it replaces, if more than half
  of each one's complete rows are in the other. Rows are compared by their measured numbers, and a
  row that's repeated counts each time. A table with only small changes to its numbers is treated in
  the same way.
- Stations and switches follow an edit. They're also kept for each state of a table's measurements,
  so going back brings the old ones back. But a forgotten station doesn't come back when an edit is
  undone.
- A station keeps its angle and its "could be chance" mark, and isn't tuned again. An edit never
  hides one without saying so: a station that fails a rule on the new rows is counted above the
  list.
- Touch-ups are numbered, and the latest comes along through any edit, even one back to earlier
  rows.
- A followed dot's row is known by its measured numbers. It's still followed if each has moved by no
  more than a quarter of a spread and the rows are in the same order.
- Each tab has its own switches, and a table opens with those that were set last.

### Samples and your own table

- A sample has its own list of stations, even where your table has the very same numbers. So
  forgetting a station on a sample never takes one from your own table, and a name or a touch-up
  doesn't reach a sample from your edit of it.
- If an edit brings along a sample's station that's like one of yours, yours is the one that's
  shown, apart from [one case](#between-a-sample-and-your-edit-of-it).
- A sample does share its switches with a table that has the very same numbers. If a new table is an
  edit of both your own and the sample that's showing, it takes the sample's, so that the picture
  stays.
- In older storage, a sample and an edit of only its words shared their stations. Each now starts
  out with those.

## What's proved and what's only tested

What's *proved* has been checked by Stet's prover for every input, and the names after that word are
the files that have the claims. The proofs are about calls that return. That no table makes the page
panic or hang is only tested, and none of these rules is left to a check at run time.

### Rows and dots

- **Proved** (sheet, outline, dataset): each line of the text that isn't blank is in exactly one
  place: the header, a kept row or a skipped row. A row takes several lines only between two
  unpaired quotation marks.
- **Proved** (dataset): a row is kept exactly when it has a number in each measured column, and no
  cell too many, by [the rule for rows](#rows).
- **Proved** (dataset): the editor is told of every row that takes several lines, and of no other.
  Its message about them is only tested.
- **Proved** (dataset, cloud, shadow): a picture has one dot for each kept row, worked out from that
  row's own numbers. The other rows only set the scales, which are the same for every dot.
- **Proved** (paint): the loop that paints a picture draws a disc for each dot that it's given, at
  that dot's place.
- **Only tested:** cutting the text into lines and cells, whether two quotation marks on different
  lines enclose one cell, which row is the header, and what's a number, and so which rows are
  complete. Drawn tables check those together, row by row, with all sorts of words, notes, titles,
  quotation marks and separators.
- **Only tested:** that the scales are the right ones and keep each dot on the screen, that the page
  hands the painter every dot, and the list of skipped rows that it shows.

### Units

This is with every switch off.

- **Proved** (units): take the numbers that are read from a table's cells, multiply any columns by
  positive fractions, and add any offsets. If nothing else about the table changes, the same rows
  are kept and the cloud is the same to the last bit, however many decimal places each cell has.
  That covers inches to millimeters, and Celsius to Fahrenheit. The picture and its signal are
  worked out from the cloud alone, which includes each column's step of rounding.
- **Only tested:** reading a cell's text as a number, and that the header, the decimal mark and the
  columns to measure are still guessed right in the new unit. So is the rest of the way from the
  cloud: that the page keeps its view, and finds the same stations. So is what stays through a
  conversion that rounds its results.

### Ratios

- **Proved** (dataset): a column can be by ratio unless a complete row has zero or less in it, or
  it's found to have a degree sign. The line that's given is that of the first such row. Spotting
  the sign is only tested.
- **Proved** (clouds): whatever the switches, the cloud has one point for each complete row, and a
  switch moves the points only along its own column.
- **Proved** (ratio, units): multiply any columns by positive fractions, and add any offsets to
  those that aren't by ratio. With the same switches, the points are the same to the last bit.
- **Proved** (band): a station's cloud and both of its scores come from the table and its own
  switches, and not from those that are showing. A station that's shown never has a column by ratio
  that can't be.
- **Only tested:** that what's taken is the logarithm, that the signal is the same in any unit, the
  suggestion to try ratios, the glide, and keeping the switches. So is that the page gives the band
  the right table, draws each thumbnail from its station's cloud, and has the same stations after a
  column is multiplied.

### Saving stations

- **Proved** (band, likeness): every station that's shown scores higher than its starting view, and
  is less than 70% like each one before it by both measures, on the rows as they are now. That
  includes those that are touched up, or come back from storage, from Undo or through an edit.
- **Proved** (band): a view that Seek offers is saved exactly when both rules hold and it isn't
  found to be a repeat. Saving it changes no other station. A stored list is shown in full if every
  station in it is undamaged and keeps the rules.
- **Only tested:** that the test for a repeat gives one gap one station, and lets other shapes by.
- **Only tested:** that the score really measures clumps and gaps, that the two measures of likeness
  are what can be predicted, even between pictures with different switches, that Seek passes on the
  right starting view and switches, and that the search finds the shapes that are there.
- **Only tested:** storing the stations, and that each table gets its own. They're filed under a
  hash of the cloud. Every point is proved to go into that hash, to a millionth of a spread.

### Touch-ups

- **Proved** (band): a view is refused exactly when it doesn't beat the station's starting view, or
  is too like another station that's shown. Otherwise the list to be stored has exactly that view,
  and no other station is changed, dropped or hidden.
- **Proved** (find): when an edit brings two copies of a station together, it keeps the view of one
  of them, and never swaps a touch-up for an earlier view.
- **Proved** (find): an Undo that goes ahead changes only its own station, and only in the states of
  the table that have that touch-up or a later one. Finding the former view is only tested. So is
  when Undo is refused.
- **Only tested:** that tuning draws the picture that was kept, and that nothing else moves a
  station. So are when the button shows, that it takes the picture that's showing, numbering and
  storing a touch-up, and keeping the name, the place and the starting view.

### Edits

- **Proved** (band): each undamaged station that's stored for a table is either shown or among the
  hidden. A hidden one really does fail a rule, or has a column by ratio that can't be.
- **Proved** (find): an edit merges the stations that come along with any that the new rows had
  before, and the merge drops none. The new rows get back all of theirs that weren't forgotten on a
  table of your own, and choosing those is only tested.
- **Proved** (kinship): the test for an edit passes exactly when more than half of each table's rows
  are in the other. Stations also pass to a table whose numbers are nearly the same, and that isn't
  proved.
- **Only tested:** that rows with equal numbers count as the same row, handing the stations on with
  their names, angles and switches, the counts that the page shows, and that the view, the colors
  and a followed dot stay.

### Samples

- **Proved** (shelves): forgetting on a sample changes neither the stored stations of any table of
  your own, nor the list of those that mustn't come back to one.
- **Only tested:** that the page tells a sample from your table, that yours are shown first, and
  bringing older storage up to date.

### The rest

- **Only tested:** the rule for thin shadows, on drawn tables, and that a choice for one table never
  costs another a row, on drawn tables and changes. Each holds within its limits below.
- **Only tested:** smooth turning, the recipes, the colors, the thumbnails and the warning about
  chance. So is how loud the hiss and the chord are set, and no test hears what the browser makes of
  that.

## Limits

### In reading a table

Where the text can be read two ways, the page guesses and doesn't ask. These go wrong with no
warning.

- Whether a quoted cell runs over several lines goes by the numbers and spaces in it and the table's
  width, and can go wrong either way. A line such as `10,12,14`, with no spaces, inside a quoted
  note is taken for a row.
- With no header, a first row such as `Brie,n.d.,n.d.,4` is taken for names, and is then neither a
  dot nor listed. A header such as `Kind,400,500,600` is taken for a row. The checkbox mends both,
  but a title of three cells above such a header has to be shortened or deleted.
- A stray comma goes unseen in a row that has also left off a cell, since it then has as many as the
  others.
- With no header, rows that all look like `1,5 203,1 402,2` are cut at their commas.
- Between spaces, a name of two words, such as `Length (mm)`, puts the later names on the wrong
  columns.
- If nothing else in the table has a decimal mark, one `12,00` makes `1,200` mean 1.2, and between
  semicolons, `1.125` is read as 1125.
- `CHF 12` is read as words, like `Shell 12`, so its column isn't measured.
- A date such as `12 March` is read as 12 in a unit called March, so a column of dates that are
  mostly in one month is measured, and the other months' rows are skipped.
- A catalog number such as `12a` is read as 12 in a unit called a, so its column can be measured,
  and then skips the rows with another letter or none.
- A fraction such as `1 1/2` isn't read as a number, so its row is skipped, or its column is words.

### In the editor's choices

- A new batch with the same names and a column in common, such as the species, keeps the choices. So
  may a table of ratings with no names that replaces another.
- Renaming most columns starts afresh. So does changing most units along with the rows, unless a
  named column is left as it was.

### In units and the signal

- A scale that runs backward or isn't linear, such as decibels, isn't a change of unit.
- Switching a column to by ratio says that its zero means none. So adding one amount to all its
  numbers isn't a change of unit: its dots move, and the stations are judged again. That includes a
  temperature with no degree sign, which the page can't tell from a length.
- Long tails are scored like anything else, and so is the scatter between two near copies that have
  them. Unrelated columns with many small values and a few large ones, as prices have, read over 70
  from angles that show no shape, and their stations aren't marked as chance. Switching a column to
  by ratio shortens its tail.
- One number that's a hundred times too large flattens its column, which can hide a shape.
- The rule for thin shadows goes by the digits, and can't know how the numbers came about. Two units
  that were measured separately, or that have more digits than they deserve, can differ by many
  steps. That's scored like any other shape, and so are a few mistyped conversions.
- A shadow that isn't thin always counts, since whole counts and yes-or-no columns are real shapes.
  So very coarse rounding, such as whole inches, counts too.
- A step counts as at least 1/524,288 of its column's range, and at most a quarter of its spread.

### In Seek

- The search can miss a shape, above all among dozens of columns.
- The test for a repeat takes a faint shape for haze. With 200 rows and 6 columns, a second gap has
  to be about five spreads wide. With 30 rows, even a clean one may not count.
- With few rows, a gap that hardly stands out from chance can still be saved twice.
- With 500 rows or more in columns that aren't bell-shaped, Seek can save the same two stripes again
  at each press, paired with another column.
- If a plain station is a blur of a shape that ratios bring out, and is 70% like it, the clear one
  isn't saved until the blurred one is forgotten.
- The "could be chance" mark is a rough guide, and not a test of significance. It counts a repeated
  row each time, so static that's pasted twice may not be marked.

### In editing a table

- Measuring another column, leaving one out or reordering them makes a new table. So does changing a
  unit and the rows in one edit. The list of stations then empties, and nothing says that going back
  restores them.
- Swapping two columns that go closely together leaves the stations' weights and the switches where
  they were, and so on the wrong column, until you swap them back.
- A column that stops varying drops out of each station's angle with no message, even one that was
  touched up. It gets its weight back only if exactly the old rows are all put back.
- A hidden station can't be forgotten until it shows again.
- Unrelated tables of ratings, such as 1 to 5 in three columns, can count as edits of each other. So
  they share stations and switches, and forgetting a station on one loses it on the other.
- A name or a touch-up doesn't reach old rows that are pasted over another table. If you open a
  station's older rows, or their sample, after an unrelated table, and then edit them into the newer
  rows, its newer name is replaced by its older one.
- The stations and switches of a table's old states are never cleared from storage.

### Between a sample and your edit of it

- The sample's stations can hide yours. Say that you've pressed Seek from static both on your edit
  of Seashells and on the sample, and have then pasted your edit there, so that yours are shown. If
  you paste an unrelated table, open Seashells and paste your edit again, the sample's are shown,
  and yours are counted as hidden until you forget the sample's.
- A later touch-up on the sample replaces your own, with no message or Undo, if you paste your table
  again while the sample is showing.
- A station that you forgot on your table comes back if you paste that table again while the sample
  is showing.
- Undo of a touch-up on the sample says that the station has been forgotten, and is refused, if you
  forgot its copy on your table.
- If you forget a station on your table, open the sample and then press Undo, both get it.
- Older storage didn't say where a station was forgotten, so one that may have been forgotten on a
  sample is kept.

### With two tabs

- A touch-up in one tab is lost at that tab's reload, if the other had edited the table before it.
- The Undo of a touch-up doesn't outlast a reload if another tab edited the table between the two,
  though the page says that the former view is back.
- If you add a row in each of two tabs, only the later one is kept.

### With large tables

- A table of 10,000 rows and 20 columns takes about a second to read, and turns at about 40 frames a
  second without a GPU. Following an edit of it takes a second or two more, and its logarithms take
  about a second when they're first needed.
- The page sets no limit on columns, but Seek slows down. A press takes about 20 seconds with 60
  columns, and nearly three minutes with 150.
- With 60 rows and 400 columns, Seek can take seven minutes, and give a recipe of only "The rest".
  With 60 rows and 1,000 columns, it takes over 8 GB of memory, and hadn't ended in eight minutes.
- The label on a dot cuts off the columns that don't fit the screen.

### In browsers and on phones

- Stet's pages are experimental, and this one has only been tried in Chromium.
- A phone may reload without asking about what you've typed.
- On a phone that's held sideways, a dot's label cuts every name and value to one character.

## The code

The page is written in Stet, and is all in site/src. To check it, run `stet prove --thorough`, and
then `stet test --thorough --scripts`, which take about a quarter of an hour together.

| Job | Files |
|-|-|
| Reading a table | sheet, number, column, source, outline, dataset |
| Following a change to it | choices, kinship |
| Making the cloud, and the proof about units | levels, ratio, cloud, clouds, units |
| Making the picture | vector, plane, grip, point, spread, thinness, shadow, rim, grouping |
| Finding and keeping stations | signal, likeness, hunt, find, band, recipe, shelves |
| The samples | samples, shapes |
| The page's state | tables, library, tuner, switches, seeker, stations, touch_up, forgetting, pointing, speaker |
| What it shows | app, scope, paint, dials, controls, station_list, colors, picker, editor, skipped, help |

The first six rows have no vars or views. In the code, a *find* is a station as it's stored, a
*shelf* is the finds of one table, and the *band* is what's shown of a shelf.

Each file's tests and styles are beside it. pasting.tests draws whole tables, and helpers.tests and
page_helpers.tests have what the tests share. A spec function or a slow model may look like a copy
of the code that it checks, as `would_keep`, `deserves_a_dot` and `predictable` do. Keep each apart
from that code, or one slip would change both.

The page uses Stet's look, icons, dialogs, toasts, shortcuts, uploads, gestures and data_table. It
leaves out zoomable, since a drag here turns the object and the picture fits itself to the screen.
It also leaves out panes, since the round screen sets the layout, and sortable, since stations are
simply listed newest first.

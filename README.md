# Tuning In a Table

A table with many columns is an object with many dimensions. This page shows its shadow, with a dot
for each row. From most angles that's static. From a few it resolves into clumps or rings, and you
can tune it in like a radio.

    stet run --watch    # serves it at http://127.0.0.1:8080, with Node 22.15 or later
    stet release        # writes the site to site/dist

It's written in Stet, whose pages are experimental. It has only been tried in Chromium.

## The owner's decisions, and their limits

1. **One discovery gets one station.** Seek passes over a view whose only shape lies along a
   direction that a station shows, with plain haze the other way. The test spins the picture to
   where it has least shape upward. It's a repeat if that's no more than a hunt finds in haze of
   that size, and one station predicts 70% of what's across.
   - A faint shape counts as haze. With 200 rows and 6 columns, a second gap has to be about five
     spreads wide. With 30 rows, even a clean one may not count.
   - With few rows, a gap that hardly stands out from chance can still be saved twice.
   - A view that pairs two stations' shapes, one along each direction, is new.
   - It's only for Seek. Stored stations, touch-ups and Undo go by the 70% rule alone.
2. **Stations follow an edit.** A table is an edit of the one that's showing, or of your own that it
   replaces, if more than half of each one's complete rows are in the other. Rows are compared by
   their measured numbers, and a row that's repeated counts each time.
   - Measuring another column, leaving one out or reordering them makes a new table. So does
     changing a unit and the rows in one go. Going back brings the old stations back.
   - A station keeps its angle, and isn't tuned again. Its "could be chance" mark stays as it was.
   - A column that stops varying drops out of each angle, and only the old rows restore its weight.
   - A hidden station is counted above the list, and can't be forgotten until it shows again.
3. **The editor's choices belong to one table.** The text is still that table if more than half of
   its columns keep their names, and one of those keeps most of its cells. With no names, more than
   half have to keep most of their cells. A name goes by its first word, and a change of unit in
   most columns counts as keeping their cells. A tick follows its column, by name or else by cells.
   - A new batch with the same names and a column in common, such as the species, keeps the choices.
     So may a table of ratings with no names that replaces another.
   - Renaming most columns starts afresh. So does changing most units along with the rows, unless a
     named column is left as it was.
   - The two ticks that can cost a row need more. The first row's stays only while that's the same
     row, or is mended above much the same rows. One on a column such as "ID" stays only while most
     columns keep their cells.
4. **Long tails and huge typos are scored like anything else.** Unrelated columns with many small
   values and a few large ones, as prices have, read over 70 on the meter from angles that show no
   shape, and their stations aren't marked as chance. One number that's a hundred times too large
   flattens its column, which can hide a shape. Switching a column to by ratio shortens its tail.
5. **There's no limit on columns.** A press of Seek on 150 takes nearly three minutes, and the label
   on a dot cuts off those that don't fit the screen.
6. **Where the text can be read two ways, the page guesses and doesn't ask.** Whenever it reads
   several lines as one row, the editor says so and gives their numbers. That shows up a stray
   quote, as in `"Big`, that has joined a spoiled row to a later one. These guesses go wrong with no
   warning:
   - A line such as `10,12,14`, with no spaces, inside a quoted note is taken for a row.
   - With no header, a first row such as `Brie,n.d.,n.d.,4` is taken for names. And a header such as
     `Kind,400,500,600` is taken for a row. The checkbox mends both.
   - With no header, rows that all look like `1,5 203,1 402,2` are cut at their commas.
   - If nothing else in the table has a decimal mark, one `12,00` makes `1,200` mean 1.2.
   - `CHF 12` is read as words, like `Shell 12`, so its column isn't measured.
7. **A station can be touched up by hand, and is still a station.** Its score may fall, but "Keep
   this view" is refused, with the reason, if the view doesn't beat the station's starting view or
   is 70% like another station. The owner wants these refusals, and those of Undo.
   - The starting view is scored with the kept switches, so a flip can change "up from".
   - Undo is refused if the former view is 70% like a station that's been saved or moved since, or
     if the station has been forgotten.
   - The latest touch-up comes along through any edit, even one back to earlier rows. Like a name,
     it doesn't reach a sample from your edit of it, or old rows that are pasted over another table.

## Other limits

Reading a table:

- Between spaces, a name of two words, such as `Length (mm)`, puts the later names on the wrong
  columns, with no warning.
- Between semicolons, `1.125` is read as 1125 if nothing else in the table has a decimal mark.

Editing one:

- Swapping two columns that go closely together leaves the stations' weights and the switches where
  they were, and so on the wrong column, until you swap them back.
- Changing a unit and adding a row in one edit empties the list of stations, and nothing says that
  going back restores them.
- Unrelated tables of ratings, such as 1 to 5 in three columns, can count as edits of each other, so
  they share stations and switches, and forgetting a station on one loses it on the other.
- A touched-up station loses a column that stops varying when rows are deleted, with no message, and
  gets it back only if exactly those rows are all put back.
- A station's newer name is replaced by its older one if you open its older rows, or their sample,
  after an unrelated table, and then edit them into the newer rows.

Between a sample and your edit of it:

- A later touch-up on the sample replaces your own, with no message or Undo, if you paste your table
  again while the sample is showing.
- A station that you forgot on your table comes back if you paste that table again while the sample
  is showing.
- Undo of a touch-up on the sample says that the station has been forgotten, and is refused, if you
  forgot its copy on your table.
- If you forget a station on your table, open the sample and then press Undo, both get it.

With two tabs:

- A touch-up in one tab is lost at that tab's reload, if the other had edited the table before it.
- The Undo of a touch-up doesn't outlast a reload if another tab edited the table between the two,
  though the page says that the former view is back.
- If you add a row in each of two tabs, only the later one is kept.

Seeking and looking:

- With 500 rows or more in columns that aren't bell-shaped, Seek can save the same two stripes again
  at each press, paired with another column.
- The "could be chance" mark counts a repeated row each time, so static that's pasted twice may not
  be marked.
- With 60 rows and 400 columns, Seek can take seven minutes, and give a recipe of only "The rest".
- With 60 rows and 1,000 columns, Seek takes over 8 GB of memory, and hadn't ended in eight minutes.
- On a phone that's held sideways, a dot's label cuts every name and value to one character.

## Using it

- **Paste a table** anywhere on the page, or open a CSV or text file, in UTF-8, Windows-1252 or
  UTF-16 with a byte-order mark. It needs three columns of numbers that vary. There are also three
  made-up collections, each with two shapes hidden in it.
- **Slide the dials,** or drag the cloud. The meter's signal rises as the dots clump or leave gaps,
  and with the sound on, the hiss gives way to a chord.
- **Press Seek.** It saves up to four stations a press, each with a recipe of the columns that make
  it. If a station keeps apart the groups in a column of words, their colors come in with it.
- **Touch up a station.** Tune to it, change the picture, and press "Keep this view" on its card.
- **Switch on "By ratio"** if your things run from small to large, so that size doesn't hide shape.
  Then 10 to 20 is the same step as 100 to 200. Each station remembers its switches.
- **Point at a dot** to read its row, and click to follow it as the object turns. Or Tab to the
  screen, and step from dot to dot with the arrow keys. Shift goes faster, and Escape lets go.

Your latest table, the switches and the stations are kept in the browser, and nothing is sent
anywhere. The page asks before Escape, a file or a reload throws away what you've typed, though a
phone may reload without asking.

## The rules

The *cloud* is the table's complete rows as points, with every column scaled to the same spread. A
picture is its shadow from one angle. The names after "Proved" are the files that have the claims.

### Each complete row is exactly one dot, and skipped rows are listed

A row is complete if it has a number in each measured column, in the same unit as the rest of that
column, and has no more cells than the table has columns. The one exception is where its extra cells
are empty, and more than half of the rows have at least as many cells. The header and blank lines
aren't rows, and a title above the header isn't counted in that half.

- **Proved** (sheet, dataset): each line of the text that isn't blank is in exactly one place: the
  header, a kept row or a skipped row. A row takes several lines only between two unpaired quotation
  marks. A row that's wrongly taken for the header is neither a dot nor listed.
- **Proved** (dataset): a row is kept exactly when it has a number in each measured column, and
  no cell too many, by that rule. A stray comma still goes unseen in a row that has also left off a
  cell, since it then has as many as the others.
- **Proved** (dataset): the editor is told of every row that takes several lines, and of no other.
  Its message about them is only tested.
- **Proved** (dataset, cloud, shadow): a picture has one dot for each kept row, worked out from that
  row's own numbers. The other rows only set the scales, which are the same for every dot.
- **Proved** (paint): the loop that paints a picture draws a disc for each dot that it's given, at
  that dot's place.
- **Only tested:** cutting the text into lines and cells, whether two quotation marks on different
  lines enclose one cell, which row is the header, and what's a number, and so which rows are
  complete. Drawn tables check those together, row by row, with all sorts of words, notes, titles,
  quotation marks and separators.
- **Only tested:** that the scales are the right ones and keep each dot on the screen, that the page
  hands the painter every dot, and the list that it shows.

### Changing a column's unit changes neither the picture nor its signal

Numbers are read as exact decimals, and the unit is divided out before anything is rounded. This is
with every switch off, and ratios have their own section below.

- **Proved** (units): take the numbers that are read from a table's cells, multiply any columns by
  positive fractions, and add any offsets. If nothing else about the table changes, the same rows
  are kept and the cloud is the same to the last bit, however many decimal places each cell has.
  That covers inches to millimeters, and Celsius to Fahrenheit. The picture and its signal are
  worked out from the cloud alone, which includes each column's step of rounding.
- **Only tested:** reading a cell's text as a number, and that the header, the decimal mark and the
  columns to measure are still guessed right in the new unit. So is the rest of the way from the
  cloud: that the page keeps its view, and finds the same stations.

If a conversion rounds its results, they're slightly different measurements, and the dots move by
that much. The view, the colors and the stations stay, so long as no column's numbers move by more
than about a quarter of its spread. That's only tested. A scale that runs backward or isn't linear,
such as decibels, isn't a change of unit.

### A gap that's far wider than the rounding counts, and one measurement in two units doesn't

A column's *step* is the largest amount that divides every difference between its numbers, such as
0.01 g. **A thin shadow reads 0 if its spread is no more than one step, and counts in full from
two.** A view that mixes columns mixes their steps in the same way. Rounding alone spreads the dots
by under a third of a step, and two stripes count in full from about six steps apart. An axis is
only magnified to fill the screen if it counts. This is all **only tested,** on drawn tables.

The rule's limit is that it goes by the digits, and can't know how the numbers came about:

- Two units that were measured separately, or that have more digits than they deserve, can differ
  by many steps. That's scored like any other shape, and so are a few mistyped conversions.
- Between two near copies with long tails, the scatter counts as any long tail does (decision 4).
- A shadow is thin if it's under 6% of a column's spread. A thicker one always counts, since whole
  counts and yes-or-no columns are real shapes. So does very coarse rounding, such as whole inches.
- A step counts as at least 1/524,288 of its column's range, and at most a quarter of its spread.
  By ratio, it's stretched as the logarithm stretches it.

### Seek saves a station only if it beats the starting view, and differs from those saved

The starting view is the one that's showing when Seek is pressed, so from the clearest view there
is, Seek saves nothing and says so. To beat it is to read higher on the meter. Two views differ if
less than 70% of one picture can be predicted from the other, so a spun or mirrored copy doesn't.
That has to hold both for the whole shadow and for the dots as they're drawn (up to 700 of them), so
a copy that only moves one mistyped number's dot doesn't differ either. Each picture has its own
switches, and a starting view has its station's.

- **Proved** (band, likeness): every station that's shown scores higher than its starting view, and
  is less than 70% like each one before it by both measures, on the rows as they are now. That
  includes those that are touched up, or come back from storage, from Undo or through an edit.
- **Proved** (band): a view that Seek offers is saved exactly when both rules hold and it isn't
  found to be a repeat. Saving it changes no other station. A stored list is shown in full if every
  station in it is undamaged and keeps the rules.
- **Only tested:** that the test for a repeat gives one gap one station, and lets other shapes by.
- **Only tested:** that the score really measures clumps and gaps, that the two measures of likeness
  are what can be predicted, even between pictures with different switches, that Seek passes on the
  right starting view and switches, and that the search finds the shapes that are there. It can miss
  one, above all among dozens of columns.
- **Only tested:** storing the stations, and that each table gets its own. They're filed under a
  hash of the cloud. Every point is proved to go into that hash, to a millionth of a spread.

### A column that's by ratio counts as its logarithm

Each number is divided by its column's smallest before anything is rounded, and the logarithm is
taken of that.

- **Proved** (dataset): a column can be by ratio unless a complete row has zero or less in it, or
  it's found to have a degree sign. The line that's given is that of the first such row. Spotting
  the sign is only tested.
- **Proved** (clouds): whatever the switches, the cloud has one point for each complete row, and a
  switch moves the points only along its own column.
- **Proved** (ratio, units): multiply any columns by positive fractions, and add any offsets to
  those that aren't by ratio. With the same switches, the points are the same to the last bit.
- **Proved** (band): a station's cloud and both of its scores come from the table and its own
  switches, and not from those that are showing. A station that's shown never has a column by ratio
  that can't be.
- **Only tested:** that what's taken is the logarithm, that the signal is the same in any unit, the
  suggestion, the glide, and keeping the switches. So is that the page gives the band the right
  table, draws each thumbnail from its station's cloud, and has the same stations after a column is
  multiplied.

**The limit:** switching a column on says that its zero means none. So adding one amount to all its
numbers isn't a change of unit: its dots move, and the stations are judged again. That includes a
temperature with no degree sign, which the page can't tell from a length.

### An edit never hides a station without saying so

- **Proved** (band): each undamaged station that's stored for a table is either shown or among the
  hidden. A hidden one really does fail a rule, or has a column by ratio that can't be.
- **Proved** (band): an edit merges the stations that come along with any that the new rows had
  before, and the merge drops none. The new rows get back all of theirs that weren't forgotten on a
  table of your own, and choosing those is only tested.
- **Proved** (kinship): the test for an edit passes exactly when more than half of each table's rows
  are in the other. Stations also pass to a table whose numbers are nearly the same, and that isn't
  proved.
- **Only tested:** that rows with equal numbers count as the same row, handing the stations on with
  their names, angles and switches, the counts that the page shows, and that the view, the colors
  and a followed dot stay.

### Forgetting a station on a sample never takes one from your own table

A sample has its own list of stations, even where your table has the very same numbers. If an edit
brings along a sample's station that's like one of yours, yours is the one that's shown.

- **Proved** (shelves): forgetting on a sample changes neither the stored stations of any table of
  your own, nor the list of those that mustn't come back to one.
- **Only tested:** that the page tells a sample from your table, that yours are shown first, and
  bringing older storage up to date. That didn't say where a station was forgotten, so one that may
  have been forgotten on a sample is kept. An edit of only a sample's words starts out with the
  stations that the two used to share.

### A touched-up station gives the picture that was kept, and none is moved unasked

Only "Keep this view" and its Undo replace a station's angle or switches. Touch-ups are numbered, so
that where two states of a table disagree about a station, the later one can be told.

- **Proved** (band): a view is refused exactly when it doesn't beat the station's starting view, or
  is too like another station that's shown. Otherwise the list to be stored has exactly that view,
  and no other station is changed, dropped or hidden.
- **Proved** (band): when an edit brings two copies of a station together, it keeps the view of one
  of them, and never swaps a touch-up for an earlier view. The later touch-up wins even if it was
  made on a sample, so it can replace one that you made on your edit of that sample.
- **Proved** (band): an Undo that goes ahead changes only its own station, and only in the states of
  the table that have that touch-up or a later one. Finding the former view is only tested. So is
  when Undo is refused.
- **Only tested:** the rest of the heading's rule, that tuning draws the picture that was kept and
  that nothing else moves a station. So are when the button shows, that it takes the picture that's
  showing, numbering and storing a touch-up, and keeping the name, the place and the starting view.

### A choice for one table never costs another a row

This is **only tested,** on drawn tables and changes, and within the limits of decision 3.

### What holds for all of these

The proofs are about calls that return. That no table makes the page panic or hang is only tested,
and none of these rules is left to a check at run time. Smooth turning, the recipes, the colors, the
thumbnails and the warning about chance are only tested. So is how loud the hiss and the chord are
set, and no test hears what the browser makes of that.

## Smaller decisions

- Stations are kept for each state of a table's measurements, and none of those is ever cleared. A
  table that's pasted with only small changes to its numbers is given the stations of the one that
  it replaces, as an edit is. A forgotten station doesn't come back when an edit is undone.
- Switches are kept in the same way, though a sample shares its own with a table that has the very
  same numbers. If a new table is an edit of both your own and the sample that's showing, it takes
  the sample's, so that the picture stays. Each tab has its own, and a table opens with those that
  were set last.
- A flip stops Seek, and any other turn carries on. Colors that come in with a station go by the
  dials and that station's switches, so they stay through a flip even if its clumps don't.
- The picture has come to a station once its card is marked as tuned, so a flight that's cut short
  gives no "Keep this view". The button is also away while the picture is exactly the station's. It
  stays after a refusal, and is back after Undo.
- "Keep this view" takes the angle that's on the screen, even if it's still catching up with a dial,
  and ends a flip's glide at once. Undoing a touch-up undoes that station's later ones too.
- A touch-up shows a station that was hidden for being like the former view, unless it's like
  another too. A forgotten station doesn't come back if one has been moved onto its view.
- A degree sign is °, ℃ or ℉, and not º. One in a skipped row's cell alone doesn't count. A column
  with both a degree sign and a zero gives the sign as its reason.
- Where some stations have other switches, each hunt searches twice, and once ignores them. A plain
  station can show a blur of the shape that ratios bring out, and would steer the search off it. If
  it's 70% like that shape, the clear one isn't saved until the blurred one is forgotten.
- A followed dot's row is known by its measured numbers. It's still followed if each has moved by no
  more than a quarter of a spread and the rows are in the same order.
- A file is always guessed afresh. It asks first for a typed title too, and not for ticks alone.
- A station is marked "could be chance" if a hunt in pure static of the same size scores about as
  well. It's a rough guide, and not a test of significance.
- A station sorts the dots by a column if a dot's nearest neighbor is nearly always in its group.
  Rows with the same numbers and the same word count once, and a word that only one row has is left
  out. A group of under five rows also needs clear room round it, a tenth of the screen wide.
- A quoted cell may run over several lines, unless those lines look like rows of their own, as they
  do between two ditto marks. Then its quotation marks are just text. That's a guess, which goes by
  the numbers and spaces between them and the table's width, and it can go wrong either way (see
  decision 6).
- Two quotation marks on one line are read as CSV reads them, unless that leaves the row short and
  one of them is a ditto mark, with a cell to itself.
- The first row is taken for names if it has words over at least two columns of numbers, and over as
  many as it has numbers. A checkbox overrules that. A line above it that's too short to name the
  columns of most rows is a title, and is listed as skipped.
- If such a line has three or more cells and is just above the measurements, the checkbox takes no
  row, and the editor says how many names and columns there are. A header such as `Kind,400,500,600`
  looks like measurements, so a title of three cells above it has to be shortened or deleted.
- `1,200` is read with a decimal comma only if other cells, or semicolons between them, suggest it.
  One odd cell doesn't turn its column against the rest of the table, and its row is listed.
- A unit may follow each number, in the singular or the plural, and $, €, £, ¥ or ₹ may come first.
- A column such as "ID" starts out unmeasured, and one that never varies gets no dial.
- A column that has a number, in its own unit, in fewer than half of the rows starts out unmeasured,
  and can still be ticked. A title above the header isn't counted as a row for this.
- A saved table that can't be tuned without such columns opens with them ticked. If it still can't
  be, its button opens it in the editor.
- A date such as `12 March` is read as 12 in a unit called March, so a column of dates that are
  mostly in one month is measured, and the other months' rows are skipped.
- A catalog number such as `12a` is read as 12 in a unit called a, so its column can be measured,
  and then skips the rows with another letter or none.
- A fraction such as `1 1/2` isn't read as a number, so its row is skipped, or its column is words.
- Each axis is scaled to fit the screen, and a dot that's very far from the rest waits at the rim.
- A table of 10,000 rows and 20 columns takes about a second to read, and turns at about 40 frames a
  second without a GPU. Following an edit of it takes a second or two more, and its logarithms take
  about a second when they're first needed. With 60 columns, Seek takes about 20 seconds.

## The code

It's all in site/src, with each file's tests and styles beside it. What spans several files has its
tests in pasting.tests, thin_views.tests, touch_up.tests and forgetting.tests.

| Job | Files |
|-|-|
| Reading a table | sheet, number, column, source, dataset |
| Following a change to it | choices, kinship |
| Making the picture | levels, ratio, cloud, clouds, vector, plane, grip, shadow, rim, grouping |
| Finding and keeping stations | signal, likeness, hunt, band, recipe, shelves |
| The proof about units | units |
| The samples | samples, shapes |
| The page's state | tables, library, tuner, switches, seeker, stations, pointing, speaker |
| What it shows | app, scope, paint, dials, controls, station_list, colors, picker, editor, skipped, help |

The first six rows have no vars or views. To check it all, run `stet prove --thorough`, and then
`stet test --thorough --scripts`.

It uses Stet's look, icons, dialogs, toasts, shortcuts, uploads, gestures and data_table. It leaves
out zoomable, since a drag here turns the object and the picture fits itself to the screen. It also
leaves out panes, since the round screen sets the layout, and sortable, since stations are simply
listed newest first.

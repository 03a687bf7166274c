# Reviews

## 2027-01-09, at 987a957

I drove the built page in Chromium. I tried about 40 odd tables, the ticket's first two cases, six
changes of unit, samples beside edits of them, replacing a table and getting it back, two tabs, full
storage, and tables of 10,000 by 20, 50,000 by 20 and 60 by 400. Nothing panicked. A touched-up
station gave the same picture, pixel for pixel, after a reload, a sample and each change of unit. I
didn't try sound, touch or a phone's screen.

### Bugs, worst first

1. **Forgetting a sample's station can later delete your own table's, with no warning.**
   - *Input:* on Seashells, press Seek. Press Edit, change `smudged` to `40.0`, copy the text and
     tune in. Go to Seashells and forget Station 1. Go to Your table, where it still is, name it
     Kinds and touch it up. Paste an unrelated table. Click Seashells, and paste the copied text.
   - *Right:* Kinds is back, since it was never forgotten in this table. README.md says that going
     back brings the old stations back, and that an edit never hides one without saying so. It does
     come back if Seashells isn't clicked before the last paste.
   - *Seen:* only Station 2 is listed, and none is counted as hidden. Kinds is gone from storage, so
     pasting the table again doesn't help.

2. **A row that a stray comma has shifted becomes a wrong dot, if its last cell is empty.**
   - *Input:*

         Kind,Length,Width,Weight,Notes
         Whelk,41,5,26.0,11.2,
         Cockle,30.2,28.4,8.7,chipped
         Limpet,35.1,24.9,6.3,worn
         Cowrie,22.8,15.5,4.1,

   - *Right:* 3 dots, with line 2 listed. It has six cells for five columns, and README.md says that
     a complete row has no cells beyond the last column. With a note at its end, it is listed.
   - *Seen:* "4 dots, 0 rows skipped". The Whelk's dot has Length 41, Width 5, Weight 26.0 and Notes
     11.2. With no Notes column, `Whelk,41,5,26.0,` is a dot too, though its Weight is missing.

3. **Swapping two columns that go closely together moves stations and switches to the wrong one.**
   - *Input:* paste this, and switch Length to by ratio. Then edit it so that Length and Width change
     places, names and numbers alike.

         Kind,Length,Width,Weight
         Limpet,10,7,5
         Cockle,20,12,1
         Whelk,40,29,9
         Murex,80,50,2
         Conch,160,110,4

     For a station, I made the same swap in 210 shells built as `shells_of_all_ages` builds them,
     after turning all the switches on and pressing Seek.
   - *Right:* a new table, as decision 2 says of reordering, or else each weight and switch stays
     with its column. The ticket says that no station's angle or switches are replaced unasked.
   - *Seen:* Width is by ratio, and Length isn't. The shells' station went from "+0.49 log Length
     −0.70 log Width" to "+0.49 log Width −0.70 log Length", and from 81 to 62, with no message.
     Swapping back restored it.

4. **Undo of a touch-up is refused, for a station that's on the screen.**
   - *Input:* on Seashells, press Seek. Edit `smudged` to `40.0` and tune in. Forget Station 1. Go to
     Seashells, tune to its Station 1, switch Length to by ratio, and press "Keep this view" and then
     Undo.
   - *Right:* the station has its former angle and switches, as the ticket says.
   - *Seen:* "Station 1 has been forgotten." Its card is still there with the touch-up, and the
     former view is lost. It's the same if it's forgotten on the sample and touched up on your table.

5. **"The first row names the columns" can take the second row, which loses its dot.**
   - *Input:* paste this, whose header is a cell short, as R's `write.table` leaves it. The columns
     come out as "Column 1" to "Column 4", so tick the box.

         Length,Width,Weight
         Whelk,41.5,26.0,11.2
         Cockle,30.2,28.4,8.7
         Limpet,35.1,24.9,6.3
         Cowrie,22.8,15.5,4.1

     I used tabs for the commas. It's the same with commas, where most rows end in a note that the
     header doesn't name.
   - *Right:* 4 dots, since SPEC.md makes each complete row one, and the box speaks of the first row.
   - *Seen:* "3 dots, 1 row skipped". The names are listed as skipped, the columns are called Whelk,
     41.5, 26.0 and 11.2, and the Whelk is neither a dot nor listed.

6. **Between spaces, a name of two words puts the later names on the wrong columns.**
   - *Input:* `Kind    Length (mm)  Width (mm)  Weight (g)`, over rows such as
     `Whelk     41.5     26.0     11.2`.
   - *Right:* each column has its own name, or the page says that the header doesn't fit the rows.
     A recipe has to say which columns contribute.
   - *Seen:* "4 dots, 0 rows skipped". The widths are measured as "(mm)" and the weights as "Width",
     and Weight is shown as a column of words. `Shell name  Length  Width  Weight` does the like.

### For the owner to decide

I saw each of these. Most are limits that README.md names.

- **A sample's touch-up can replace your own.** Touch up a station on your edit of Seashells, and then
  the same one on Seashells. Paste your table again, unchanged, with the sample showing. Your view is
  replaced by the sample's, with no message or Undo. Decision 7 allows it, but is that asking?
- **Two tabs can lose a touch-up or its Undo.** Add a row in one tab, touch up a station in the other
  and reload that one: the station has Seek's angle. If the row is added between a touch-up and its
  Undo, the page says that the former view is back, and after a reload it isn't.
- **Changing a unit and adding a row in one edit** empties the list of stations, and nothing says why
  or that going back restores them (decision 2).
- **With no header, a first row of `Brie,n.d.,n.d.,4`** is neither a dot nor listed (decision 6).
- **Long tails pass for shapes.** Five unrelated columns like prices gave stations of 91 and 88, and
  neither was marked as chance (decision 4).
- **With 60 rows and 400 columns,** Seek took seven minutes on a busy machine, and the whole recipe
  was "The rest 100%" (decision 5).

## 2027-01-09, a second look, at 26004fe

I drove the built page in Chromium, where the first review hadn't: the colors and "Sorts the dots
by", repeated rows, columns that aren't bell-shaped or that nearly copy each other, names through
edits, a phone's screen both ways up, touch, sound, shortcuts, Escape, seven files and 25 more odd
tables. I also tried the presses in the ticket's cases 3, 4 and 6, and 436 random actions. Nothing
panicked. The sound goes from hiss to chord to silence, and Stop frees Seek at once for another
table. The phone was emulated. The bugs are numbered on from the first review's.

### Bugs, worst first

7. **"Sorts the dots by" names a column that the picture doesn't sort, and colors by it.**
   - *Input, one note:* on Seashells, press Seek. Press Edit, add `,Notes` to the header and
     `,chipped` to Shell 5's row, and tune in.
   - *Right:* the ring still sorts the dots by Season, since no dot has moved. One note on one row
     isn't a group that the ring keeps apart.
   - *Seen:* "Sorts the dots by Notes", and the key has "(blank)" and "chipped" in place of the
     seasons. Of the first twelve shells, a note on 5, 8, 10 or 12 does this.
   - *Input, rows twice:* make 100 rows of five unrelated bell-shaped columns, and Beach, which is
     North or South at random. Paste the rows twice under one header, and press Seek.
   - *Right:* no station sorts by Beach, which has nothing to do with the numbers. With the rows
     once, none does, and the one station is marked as chance.
   - *Seen:* three stations, each with "Sorts the dots by Beach", and none marked as chance. With
     Seashells' rows twice, the ring of seasons is said to sort by Species.

8. **Two clean stripes read 0 on the meter, so Seek can't find them and they can't be kept.**
   - *Input:* 200 rows of Wrap, Net, Gross, Fat and Age. Net is bell-shaped with a mean of 1000 and
     a spread of 300. Wrap goes Paper, Wax, Paper and so on, and Gross is Net plus 10 or 25 to
     match, with a scatter of 0.5. Fat and Age are unrelated and bell-shaped. Press Seek. Then slide
     Net's Across dial to 90, Fat's Up dial to 90, and Gross's Across dial to −45.
   - *Right:* a high signal, and a station. The screen shows two narrow stripes with a wide gap, and
     README.md says that the signal rises as the dots clump or leave gaps. The gap is 30 times the
     scatter, so it isn't rounding.
   - *Seen:* the meter reads 0. Seek saves only a haze of 12, and pressed on the stripes it says
     "Seek found only stations that you already have." "Keep this view" is refused. By ratio, Seek
     also found nothing in shells of all ages whose species differ by 3 to 5%, with 0.5% of scatter.

9. **A station's newer name is replaced by its older one, with no message.**
   - *Input:* on Seashells, press Seek, and name Station 1 "Clumps". Edit `smudged` to `40.0`, copy
     the text and tune in. Rename Clumps to "Five species". Paste an unrelated table. Click
     Seashells, and paste the copied text.
   - *Right:* "Five species", the last name that it was given, and the one that it had on these very
     rows. README.md says that going back brings the old stations back.
   - *Seen:* it's "Clumps", and "Five species" is gone from storage. No sample is needed: paste your
     older rows over an unrelated table, and then edit them into the newer rows.

10. **A sample and an edit of only its words share one list, so forgetting on one deletes on both.**
    - *Input:* on Seashells, press Edit, change every `Whelk` to `Buccinum`, and tune in. Press Seek,
      name Station 1 "Mine", and touch it up. Click Seashells, forget Mine there, and click Your
      table. Adding a column of words also shares the list.
    - *Right:* Mine isn't on the sample, and stays on your table. Decision 7 says that a name or a
      touch-up doesn't reach a sample from your edit of it.
    - *Seen:* Seashells lists Mine, with the touch-up. Once it's forgotten there, it's gone from your
      table too. The message offers Undo, but doesn't say that.

11. **In a longer table, Seek again saves one pair of stripes at every press.**
    - *Input:* 1,000 rows of five unrelated columns, each spread evenly from 20 to 40, and Banded,
      which goes 0, 1, 0, 1 and so on. Press Seek five times, with Scramble between.
    - *Right:* one station for the stripes, as decision 1 says. Its limits only warn of few rows.
    - *Seen:* five, scoring 88 or 89, each half Banded and half another column. It's five too with
      columns that lean a little, as 30 × e^(0.35z) does, and three with 500 even rows. With 300
      even rows, or 1,000 bell-shaped ones, it's one.

12. **On a phone that's held sideways, a dot's label can't be read.**
    - *Input:* open Seashells at 844 by 390, and pick a dot.
    - *Right:* its row can be read, as README.md says. There's room on both sides of the screen.
    - *Seen:* every name and value is cut to one character, as in "L… 1…" and "W. 2…". Decision 5
      only allows for columns that don't fit. Upright, the numbers can be read.

### For the owner to decide

I saw each of these.

- **Unrelated tables of ratings count as edits of each other** (decision 2). I rated 200 cheeses
  from 1 to 5 in three columns, and then pasted 200 films under other names. The films got the
  cheeses' named station and switch. Forgetting it there lost it when I pasted the cheeses again.
- **A touched-up station can lose its main column for good** (decision 2). Keep Banded and Length at
  50% each, delete the 80 banded rows, and put 79 back. The station has no Banded in it, and scores
  14 where it had 75. Nothing says so, and only all 80 rows restore it.
- **A forgotten station comes back** if it was forgotten on your edit of a sample, and you paste that
  table again with the sample showing.
- **Two tabs can lose a typed row.** Add a row in each of two tabs, and only the later one is kept.
  The editor says "This replaces “Your table”", as it does for every edit.
- **Between semicolons, `1.125` is 1125,** with no warning, in a column of `1.125`, `2`, `1.375` and
  `3` where nothing else has a decimal mark. README.md gives that rule only for `1,200`.
- **With 60 rows and 1,000 columns,** Seek took 8.5 GB of memory within 20 seconds, and was still
  hunting when I stopped it after eight minutes (decision 5).

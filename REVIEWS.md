# Reviews

## 2027-01-09, at 987a957

I drove the built page in Chromium. I tried about 40 odd tables, the ticket's first two cases, six
changes of unit, samples beside edits of them, replacing a table and getting it back, two tabs, full
storage, and tables of 10,000 by 20, 50,000 by 20 and 60 by 400. Nothing panicked. A touched-up
station gave the same picture, pixel for pixel, after a reload, a sample and each change of unit. I
didn't try sound, touch or a phone's screen.

### Bugs, worst first

1. **Forgetting a sample's station can later delete your own table's, with no warning.**
   - *Input:* on Seashells, press Seek. Press Edit, change `smudged` to `40.0`, copy the text and
     tune in. Go to Seashells and forget Station 1. Go to Your table, where it still is, name it
     Kinds and touch it up. Paste an unrelated table. Click Seashells, and paste the copied text.
   - *Right:* Kinds is back, since it was never forgotten in this table. README.md says that going
     back brings the old stations back, and that an edit never hides one without saying so. It does
     come back if Seashells isn't clicked before the last paste.
   - *Seen:* only Station 2 is listed, and none is counted as hidden. Kinds is gone from storage, so
     pasting the table again doesn't help.

2. **A row that a stray comma has shifted becomes a wrong dot, if its last cell is empty.**
   - *Input:*

         Kind,Length,Width,Weight,Notes
         Whelk,41,5,26.0,11.2,
         Cockle,30.2,28.4,8.7,chipped
         Limpet,35.1,24.9,6.3,worn
         Cowrie,22.8,15.5,4.1,

   - *Right:* 3 dots, with line 2 listed. It has six cells for five columns, and README.md says that
     a complete row has no cells beyond the last column. With a note at its end, it is listed.
   - *Seen:* "4 dots, 0 rows skipped". The Whelk's dot has Length 41, Width 5, Weight 26.0 and Notes
     11.2. With no Notes column, `Whelk,41,5,26.0,` is a dot too, though its Weight is missing.

3. **Swapping two columns that go closely together moves stations and switches to the wrong one.**
   - *Input:* paste this, and switch Length to by ratio. Then edit it so that Length and Width change
     places, names and numbers alike.

         Kind,Length,Width,Weight
         Limpet,10,7,5
         Cockle,20,12,1
         Whelk,40,29,9
         Murex,80,50,2
         Conch,160,110,4

     For a station, I made the same swap in 210 shells built as `shells_of_all_ages` builds them,
     after turning all the switches on and pressing Seek.
   - *Right:* a new table, as decision 2 says of reordering, or else each weight and switch stays
     with its column. The ticket says that no station's angle or switches are replaced unasked.
   - *Seen:* Width is by ratio, and Length isn't. The shells' station went from "+0.49 log Length
     −0.70 log Width" to "+0.49 log Width −0.70 log Length", and from 81 to 62, with no message.
     Swapping back restored it.

4. **Undo of a touch-up is refused, for a station that's on the screen.**
   - *Input:* on Seashells, press Seek. Edit `smudged` to `40.0` and tune in. Forget Station 1. Go to
     Seashells, tune to its Station 1, switch Length to by ratio, and press "Keep this view" and then
     Undo.
   - *Right:* the station has its former angle and switches, as the ticket says.
   - *Seen:* "Station 1 has been forgotten." Its card is still there with the touch-up, and the
     former view is lost. It's the same if it's forgotten on the sample and touched up on your table.

5. **"The first row names the columns" can take the second row, which loses its dot.**
   - *Input:* paste this, whose header is a cell short, as R's `write.table` leaves it. The columns
     come out as "Column 1" to "Column 4", so tick the box.

         Length,Width,Weight
         Whelk,41.5,26.0,11.2
         Cockle,30.2,28.4,8.7
         Limpet,35.1,24.9,6.3
         Cowrie,22.8,15.5,4.1

     I used tabs for the commas. It's the same with commas, where most rows end in a note that the
     header doesn't name.
   - *Right:* 4 dots, since SPEC.md makes each complete row one, and the box speaks of the first row.
   - *Seen:* "3 dots, 1 row skipped". The names are listed as skipped, the columns are called Whelk,
     41.5, 26.0 and 11.2, and the Whelk is neither a dot nor listed.

6. **Between spaces, a name of two words puts the later names on the wrong columns.**
   - *Input:* `Kind    Length (mm)  Width (mm)  Weight (g)`, over rows such as
     `Whelk     41.5     26.0     11.2`.
   - *Right:* each column has its own name, or the page says that the header doesn't fit the rows.
     A recipe has to say which columns contribute.
   - *Seen:* "4 dots, 0 rows skipped". The widths are measured as "(mm)" and the weights as "Width",
     and Weight is shown as a column of words. `Shell name  Length  Width  Weight` does the like.

### For the owner to decide

I saw each of these. Most are limits that README.md names.

- **A sample's touch-up can replace your own.** Touch up a station on your edit of Seashells, and then
  the same one on Seashells. Paste your table again, unchanged, with the sample showing. Your view is
  replaced by the sample's, with no message or Undo. Decision 7 allows it, but is that asking?
- **Two tabs can lose a touch-up or its Undo.** Add a row in one tab, touch up a station in the other
  and reload that one: the station has Seek's angle. If the row is added between a touch-up and its
  Undo, the page says that the former view is back, and after a reload it isn't.
- **Changing a unit and adding a row in one edit** empties the list of stations, and nothing says why
  or that going back restores them (decision 2).
- **With no header, a first row of `Brie,n.d.,n.d.,4`** is neither a dot nor listed (decision 6).
- **Long tails pass for shapes.** Five unrelated columns like prices gave stations of 91 and 88, and
  neither was marked as chance (decision 4).
- **With 60 rows and 400 columns,** Seek took seven minutes on a busy machine, and the whole recipe
  was "The rest 100%" (decision 5).

# Tuning In a Table

A table with many columns is an object with many dimensions. This page shows its shadow, with a dot
for each row. From most angles that's static. From a few it resolves into clumps or rings, and you
can tune it in like a radio.

    stet run --watch    # serves it at http://127.0.0.1:8080, with Node 22.15 or later
    stet release        # writes the site to site/dist

It's written in Stet, whose pages are experimental. It has only been tried in Chromium.

## Using it

- **Paste a table** anywhere on the page, or open a CSV file. It needs three columns of numbers
  that vary. There are also three made-up collections, each with two shapes hidden in it.
- **Slide the dials,** or drag the cloud. The meter's signal rises as the dots clump or leave gaps,
  and with the sound on, the hiss gives way to a chord.
- **Press Seek.** It saves up to four stations a press, each with a recipe of the columns that make
  it. If a station keeps apart the groups in a column of words, their colors come in with it.
- **Point at a dot** to read its row, and click to follow it as the object turns.

Your latest table and the stations are kept in the browser, and nothing is sent anywhere.

## The rules

### Each complete row is exactly one dot, and skipped rows are listed

A row is complete if it has a number in each measured column, in the same unit as the rest of that
column, and has no cells beyond the last column. The header and blank lines aren't rows.

- **Proved** (dataset, cloud, shadow): the complete rows are kept and all the others are skipped, in
  order, with none lost or counted twice. A picture has as many dots as there are rows kept.
- **Only tested:** splitting the text into rows, finding the header, deciding what's a number and so
  which rows are complete, that each dot is on the screen and where its own row puts it, and the
  list that the page shows.

### Changing a column's unit never changes the picture

Numbers are read as exact decimals, and the unit is divided out before anything is rounded.

- **Proved** (levels, cloud): multiply a column of whole numbers by any positive fraction, and add
  any offset, and the cloud is the same to the last bit. That covers inches to millimeters, and
  Celsius to Fahrenheit. The picture, the signal and Seek are worked out from that cloud.
- **Only tested:** turning a column's text into those whole numbers, and that the page keeps its
  view and finds the same stations after a change of unit.

If a conversion rounds its results, they're slightly different measurements, and the dots move by
that much. A scale that runs backward or isn't linear, such as decibels, isn't a change of unit.

### Seek saves a station only if it beats the starting view, and differs from those saved

The starting view is the one that's showing when Seek is pressed, so from the clearest view there
is, Seek saves nothing and says so. To beat it is to read higher on the meter. Two views differ if
less than 70% of one picture can be predicted from the other, so a spun or mirrored copy doesn't.

- **Proved** (band): every station scores higher than its starting view, and differs from each one
  before it, including those that come back from storage or from Undo. A view that's offered is
  saved exactly when both hold, and saving it changes no other station.
- **Only tested:** that the score really measures clumps and gaps, that "differs" catches copies,
  that Seek passes on the right starting view, and that the search finds the shapes that are there.
  It can miss one, above all among dozens of columns.

Smooth turning, the recipes, the colors and the warning about chance are only tested. No test
listens to the sound.

## Smaller decisions

- Stations belong to a table's measurements. Mend a row or leave out a column and it's a new table,
  with its own stations. Put it back and the old ones return.
- A station is marked "could be chance" if a hunt in pure static of the same size scores about as
  well. It's a rough guide, and not a test of significance.
- `1,200` is read with a decimal comma only if other cells, or semicolons between them, suggest it.
- A column such as "ID" starts out unmeasured, and one that never varies gets no dial.
- Each axis is scaled to fit the screen, and a dot that's very far from the rest waits at the rim.
- A table of 10,000 rows and 20 columns takes about a second to read, and turns at about 40 frames a
  second without a GPU. With 60 columns, Seek takes about 20 seconds.

## The code

It's all in site/src, with each file's tests and styles beside it.

| Job | Files |
|-|-|
| Reading a table | sheet, number, column, source, dataset |
| Making the picture | levels, cloud, vector, plane, grip, shadow, rim, grouping |
| Finding stations | signal, likeness, hunt, band, recipe |
| The samples | samples, shapes |
| The page's state | library, tuner, seeker, stations, pointing, speaker |
| What it shows | app, scope, paint, dials, controls, station_list, colors, picker, editor, skipped, help |

The first four rows have no vars or views. To check it all, run `stet prove --thorough`, and then
`stet test --thorough --scripts`.

It uses Stet's look, icons, dialogs, toasts, shortcuts, uploads, gestures and data_table. It leaves
out zoomable, since a drag here turns the object and the picture fits itself to the screen. It also
leaves out panes, since the round screen sets the layout, and sortable, since stations are simply
listed newest first.

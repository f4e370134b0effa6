# Reviews

## 2027-01-09, at 7854392

Two small bugs, both seen in Chromium. No share, rate, fee or rounded figure was wrong for the jobs
that the page held. Prices below are the defaults, and files have the usual thirteen headings.

### Bugs

**1. Taking a supply run off a job and putting it back gives the job another job's counter time.**

    2026-06-08,Birch Farm,4,6,Gates,60,,Metal Mart,5,14,10,,
    2026-06-10,Cole Dairy,12,5,Gates,60,,Metal Mart,5,14,90,,

- Input: load this, and open Birch Farm's job, which pays $25.61 with a $138 callout. Set its
  supplier to None, to see what it would pay without the run. Set it back to Metal Mart, and save.
- Right: still 10 minutes and $25.61. He never touched the minutes, the job has the supplier that
  it had, and README.md gives each job its own time at the counter.
- Seen: "Minutes at the counter" turns to Cole Dairy's 90, with no message, and the forecast to
  $17.90 and a $231 callout. The 90 is saved, and is in the file from "Save jobs". Stepping to
  another supplier and back with the arrow keys does the same.

**2. A brush or a pick that was let go comes back by itself.**

- Input: on a fresh page, click the first band of Job size, which selects 11 of 89 jobs. Try a job
  of 300 minutes on the open day, and save it. The bands widen, the brush goes, and the page says
  "All 90 jobs". Now change that job to 200 minutes.
- Right: all 90 jobs are still selected. README.md says that the brush "is let go", and he has
  selected nothing since.
- Seen: "11 of 90 jobs", "Up to ½ h", $31.30 and a $52 fee, where a moment before it was $55.36 and
  $44. Removing the job brings the brush back too.
- The same with a pick: pick Hollis Dairy on a fresh page, and load a file without that name in a
  second tab. The first tab shows all the jobs. Make up new weeks in the second, and the first has
  Hollis Dairy picked again.

### For the owner to decide

- **Saved jobs that can't be read are replaced without a question.** With the last character cut
  off what's stored, the page shows the sample and a warning. "Make up new weeks" then asks nothing,
  and Undo brings back the sample, not the damaged jobs, which could have been mended.
- **A return date such as 06/31/2026 is forecast as no return.** For Birch Farm in the ticket's
  file, the form goes from $43.77 and a $62 callout to $63.60 and $11. The field turns red and the
  browser stops the save, but the forecast doesn't say that it left the return out.
- **A wrong year in the first job gets the good rows blamed.** With 2062 in row 2, every later row
  is listed as over 400 days apart, and row 2 isn't. The reasons do show the date.
- **Names that look the same can be two customers,** each with a rate and a fee: "Birch Farm" with
  one space, two or a no-break one, or "Café" with its accent stored in two ways.
- **One Windows-1252 byte in a UTF-8 file garbles its other accents,** so "Café" loads as both
  "Café" and "CafÃ©". If that file starts with a byte-order mark, as a saved one does, it's refused
  for lacking a `date` column. A UTF-16 file is refused for lacking all thirteen.
- **One quick, well-paid job flattens every bar.** Add a 5-minute walk-in billed $150 to the
  ticket's file, and the scale runs to $1,800 an hour. No customer's bar is over 16 pixels long.
- **Two tabs that save in the same millisecond lose one change,** with no message, as README.md
  warns. At 100 ms apart both were kept. Undo doesn't outlast a reload.

### What was tried

- **Figures:** 30 drawn files, with drawn prices, picks and drags, against a separate model in
  exact fractions. That covered the verdict, the customers' ranking, the jobs' rows, 146 days' tables
  and every Rounding. Each file was also saved and loaded back. Nothing differed.
- **Files:** repeated rows and headings, totals and notes, mixed line endings, other encodings, a
  file cut short, random bytes, the years 1 and 9999, and names with formulas, markup and line breaks.
- **Size:** 2,005 jobs, 60 customers at one address, and a million blank rows. Each loaded in under
  2 s. With 1,300 jobs and the longest names, no text outside the maps and the jobs' table
  overlapped, at 14 window sizes from 320 pixels up.
- **Use:** double clicks, bad prices, every column's sort over every page, Undo in chains and under
  an open form, two tabs, and jobs saved by the earlier page. Killing the browser just after a load
  lost nothing, in one try.

## 2027-01-09, second review, at 4feae2b

One more bug, seen in Chromium. The code hasn't changed since the review above, so its two still
stand. Prices are the defaults, and "the ticket's file" has the four jobs in TICKET.md.

### Bug

**A brush that he never made appears when a longer job is saved, and leaves that job out.**

- Input: load the ticket's file. Click a band of Job size, and click it again to let it go, so that
  the page says "All 4 jobs". Change Dunn Quarry's job to 300 minutes, and save.
- Right: all 4 jobs, $76.46 an hour and no fee, which is what a reload shows. Nothing was selected,
  and README.md says that with nothing chosen, every job is.
- Seen: "3 of 4 jobs", "Up to 4 h", $53.04 and a $30 fee. The job that he has just saved is missing
  from the verdict and the table of jobs. Nothing stored is lost, and the new brush is shown.
- On a phone he needn't have selected anything. On a fresh page, scroll with a finger that starts on
  the Job size chart. Then try a job of 300 minutes on the open day, and save. That gives "89 of 90
  jobs", $54.24 and a $46 fee, where without the scroll it's all 90, $55.36 and $44.
- It's the same after calling a drag off with Escape, dragging across the whole chart, or moving a
  slider in and back. It doesn't happen if the brush was dropped by its ×.
- It differs from bug 2 above, where a brush of his own comes back. He never chose "Up to 4 h", so
  check a cure against both.

### For the owner to decide

- **Bare ditto marks in a notes column lose a job without a word.** Add a `notes` column to the
  ticket's file, with `cash`, `"`, `"` and `card` in its rows. It loads as 3 jobs, $44.63 and a $50
  fee, in place of 4, $56.54 and $26, since Dunn Quarry's row is read as part of a note. That's valid
  CSV, and takes a file typed by hand, but rule 6 says that no row is dropped.
- **Dates such as 6/8/2026 are refused,** as README.md implies. An American spreadsheet is likely to
  write them so when he edits a file from "Save jobs", and neither the help nor the refusal says how
  to prevent that. No spreadsheet was at hand to try.
- **Prices have to be whole.** 72.5¢ a mile and $97.50 an hour are refused, with a message. So is a
  torch rate of 125.00, with only "This isn't valid."
- **Changing a job moves it to the last row of the saved file,** even if Save is pressed with nothing
  changed. Its rows then no longer line up with his own spreadsheet's.
- **A printout hides figures.** The phone's bar is printed over the foot of each sheet. On a fresh
  page it covers the Distance chart's rates and one or two customers' rows. The ticket speaks of
  showing figures to a customer.
- **In forced high contrast,** the dots, the days' bars and the orders' chart vanish, and a picked
  customer's name and rate are white on cream.

### What was tried

- **Changes:** 270 drawn uses of the form over nine seasons, in three time zones, against a separate
  model in exact fractions. There were 202 saves, 34 refusals, 34 removals and 64 Undos. No forecast,
  refusal, rate, fee or saved file differed. After every fifth, the text, bars, dots and maps were
  the same as a new tab's.
- **Keys and fingers:** typing and clearing dates a key at a time, a five-digit year, the sliders at
  their ends, touch scrolls and drags, drags that start on a dot or end outside the chart, and a
  second mouse button in mid-drag.
- **The browser:** storage that's blocked, Back after opening a day, coming back to a page after
  another tab has changed the jobs, dark mode, and a phone on its side.
- **Odd states:** removing the last job and reloading, loading a short file from the table's last
  page, 25 picks at once, and names such as None, Rounding, 007 and `__proto__` through the form.

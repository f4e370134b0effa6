# Reviews

## 2027-01-09, at 7854392

Two small bugs, both seen in Chromium. No share, rate, fee or rounded figure was wrong for the jobs
that the page held. Prices below are the defaults, and files have the usual thirteen headings.

### Bugs

**1. Taking a supply run off a job and putting it back gives the job another job's counter time.**

    2026-06-08,Birch Farm,4,6,Gates,60,,Metal Mart,5,14,10,,
    2026-06-10,Cole Dairy,12,5,Gates,60,,Metal Mart,5,14,90,,

- Input: load this, and open Birch Farm's job, which pays $25.61 with a $138 callout. Set its
  supplier to None, to see what it would pay without the run. Set it back to Metal Mart, and save.
- Right: still 10 minutes and $25.61. He never touched the minutes, the job has the supplier that
  it had, and README.md gives each job its own time at the counter.
- Seen: "Minutes at the counter" turns to Cole Dairy's 90, with no message, and the forecast to
  $17.90 and a $231 callout. The 90 is saved, and is in the file from "Save jobs". Stepping to
  another supplier and back with the arrow keys does the same.

**2. A brush or a pick that was let go comes back by itself.**

- Input: on a fresh page, click the first band of Job size, which selects 11 of 89 jobs. Try a job
  of 300 minutes on the open day, and save it. The bands widen, the brush goes, and the page says
  "All 90 jobs". Now change that job to 200 minutes.
- Right: all 90 jobs are still selected. README.md says that the brush "is let go", and he has
  selected nothing since.
- Seen: "11 of 90 jobs", "Up to ½ h", $31.30 and a $52 fee, where a moment before it was $55.36 and
  $44. Removing the job brings the brush back too.
- The same with a pick: pick Hollis Dairy on a fresh page, and load a file without that name in a
  second tab. The first tab shows all the jobs. Make up new weeks in the second, and the first has
  Hollis Dairy picked again.

### For the owner to decide

- **Saved jobs that can't be read are replaced without a question.** With the last character cut
  off what's stored, the page shows the sample and a warning. "Make up new weeks" then asks nothing,
  and Undo brings back the sample, not the damaged jobs, which could have been mended.
- **A return date such as 06/31/2026 is forecast as no return.** For Birch Farm in the ticket's
  file, the form goes from $43.77 and a $62 callout to $63.60 and $11. The field turns red and the
  browser stops the save, but the forecast doesn't say that it left the return out.
- **A wrong year in the first job gets the good rows blamed.** With 2062 in row 2, every later row
  is listed as over 400 days apart, and row 2 isn't. The reasons do show the date.
- **Names that look the same can be two customers,** each with a rate and a fee: "Birch Farm" with
  one space, two or a no-break one, or "Café" with its accent stored in two ways.
- **One Windows-1252 byte in a UTF-8 file garbles its other accents,** so "Café" loads as both
  "Café" and "CafÃ©". If that file starts with a byte-order mark, as a saved one does, it's refused
  for lacking a `date` column. A UTF-16 file is refused for lacking all thirteen.
- **One quick, well-paid job flattens every bar.** Add a 5-minute walk-in billed $150 to the
  ticket's file, and the scale runs to $1,800 an hour. No customer's bar is over 16 pixels long.
- **Two tabs that save in the same millisecond lose one change,** with no message, as README.md
  warns. At 100 ms apart both were kept. Undo doesn't outlast a reload.

### What was tried

- **Figures:** 30 drawn files, with drawn prices, picks and drags, against a separate model in
  exact fractions. That covered the verdict, the customers' ranking, the jobs' rows, 146 days' tables
  and every Rounding. Each file was also saved and loaded back. Nothing differed.
- **Files:** repeated rows and headings, totals and notes, mixed line endings, other encodings, a
  file cut short, random bytes, the years 1 and 9999, and names with formulas, markup and line breaks.
- **Size:** 2,005 jobs, 60 customers at one address, and a million blank rows. Each loaded in under
  2 s. With 1,300 jobs and the longest names, no text outside the maps and the jobs' table
  overlapped, at 14 window sizes from 320 pixels up.
- **Use:** double clicks, bad prices, every column's sort over every page, Undo in chains and under
  an open form, two tabs, and jobs saved by the earlier page. Killing the browser just after a load
  lost nothing, in one try.

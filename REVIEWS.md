# Reviews

## 2027-01-07, at c635cdf
**No bug found.**

### What was tried
All of it was on the built program.
- 20,000 random labs, against a throwaway model of the rules in NOTES.md. Every cryostat's and
  compressor's log lines and the whole summary matched, and no two vents overlapped. The labs had up
  to 9 cryostats and 21 trips, with ties, instant restarts, trips at 0h00m, cold starts, resumes,
  boil-offs and cryostats that weren't started. A tenth were run twice, and printed the same.
- Lab files that were cut short, doubled, nested, in UTF-16, with a byte order mark, with a repeated
  or misspelled field, or reached by a link or a pipe. Also 40 spellings of `start_kelvin`, the largest
  numbers, and odd or look-alike names. Each ran correctly or was refused with exit code 2, apart from
  the names in the last item below.
- 32 spellings of a trip's time, overlapping trips, options before the file, and a full output device.
- Size. 50,000 stages take 0.1 s, and ten years of daily trips 3 s. With the example's cryostats
  copied, 30 take 0.02 s, 300 take 1 s and 1,000 take 14 s.
- Four slips, each planted in a scratch copy: a vent that delivers only part of its gas, a cryostat
  that only asks for the tank every other minute, a hold and a vent before the sensor has confirmed,
  and a log line that names the wrong equipment. Each passed `stet prove` and failed the tests, so
  README.md should list them as only tested.

### For the owner to decide
None of these is counted as a bug.
1. **The summary leaves out the waits of a cryostat that wasn't started.** This is the open question
   in NOTES.md. In examples/lab.json, give cedar `"start_kelvin": 4` and
   `"boil_off": { "kelvin": 10, "rise_bar": 9, "minutes": 10 }`, and run `alder birch --trip south@2h`.
   Cedar waits 1h37m to boil off, which only the log shows. Birch takes 8h39m in place of 5h39m, and
   the summary says that it waited for cedar, which has no entry there.
2. **A trip in the minute when a vent would close makes the cryostat vent it all again.** Give alder
   `"start_kelvin": 30` and `"resume_kelvin": 77`, and run `alder --trip north@35m`. Its vent has been
   open for all of its 20 minutes, but NOTES.md has the stage unfinished. So the tank takes the 6 bar
   twice, and alder takes 3h32m. With the trip a minute later, it vents once and takes 2h57m.
3. **There's no longest run,** as NOTES.md says. A `hold_minutes` of 1000000000000 is accepted, and the
   run then goes quiet with no warning. It was stopped after 10 s.
4. **A few blank-looking characters still tell names apart.** `a`, and `a` followed by U+2800 (the blank
   Braille pattern) or U+FFF9, are accepted as two names. A technician is unlikely to type either.

## 2027-01-07, at 2eef8ec
**No bug found.** This review looked where the one above didn't.

### What was tried
All of it was on the built program.
- 2,000 random labs with up to 70 cryostats, 30 stages each, and 25 trips for each compressor, some a
  minute apart. From each log's lines, in their printed order, a throwaway script checked the order of
  warm-up commands, every pressure, and that the tank never stood idle with room for everyone in line.
- The same labs, changed in one way at a time. Shuffling the arguments or the compressors, adding idle
  equipment, calling every stage `boil-off` and writing out `"start_kelvin": 295` changed nothing else.
  With the newer fields left out, they printed just what the builds at 344ac46 and ad91137 print, from
  before each of the last two tickets.
- The 16 given cases. By hand, a trip at 0h00m of a cold start, an instant restart at exactly the
  boil-off's `kelvin`, and a second trip during a boil-off.
- Each field of a lab left out, or given one of 17 odd values, and 23 odd names on the command line,
  such as `-80`, `a,b` and `north@1h`. Each ran or was refused with exit code 2, apart from the largest
  numbers of minutes, which run on as in item 3 above.
- A reader that stalls for over two minutes, a lab that arrives a minute late, a lab overwritten during
  the run, being suspended and resumed, one core, and 12 runs at once. None lost output. Ctrl-C ends a
  run without a panic, and its own log piped back in is refused.
- Size. With no vents, 50,000 cryostats take 4 s and 150 MB. 1,000 compressors that each trip take
  0.3 s, a trip after 30 years 8 s, and 30 cryostats with every rate at 0.001 take 3 s.

### For the owner to decide
None of these is counted as a bug, and NOTES.md has each as a rule. The four above are still open.
1. **A cryostat that wasn't started ignores its `resume_kelvin`, so it can boil off long after the
   restart.** In examples/lab.json, give cedar `"start_kelvin": 4`, `"resume_kelvin": 77` and
   `"boil_off": { "kelvin": 100, "rise_bar": 9, "minutes": 10 }`, and run `alder birch --trip south@10m`.
   South is back at 0h55m, with cedar at 49 K. Cedar goes on warming and vents at 1h47m, so birch takes
   8h22m in place of 5h39m. Had cedar been started, it would have resumed with no boil-off.
2. **The summary can say that a cryostat waited for a vent that never opened.** In examples/lab.json,
   give cedar's precool `"kelvin_per_minute": 1.8` and `"vent": { "rise_bar": 1, "minutes": 2 }`, and
   run `--trip north@3h`. Cedar waits "0h43m from 2h17m, for birch to finish its vent". Birch was only
   ahead in the line, waiting for room, until the trip took its place. It first vents at 7h10m.
3. **A name can be refused though it looks just like the declared one.** If the lab has `"alder "`, with
   a space at the end, then `alder` on the command line gets "there's no cryostat named alder". The
   same goes for an `é` that's encoded another way. The message doesn't show the difference.

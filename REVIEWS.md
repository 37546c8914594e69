# Reviews

## 2027-01-07, at c635cdf
**No bug found.**

### What was tried
All of it was on the built program.
- 20,000 random labs, against a throwaway model of the rules in NOTES.md. Every cryostat's and
  compressor's log lines and the whole summary matched, and no two vents overlapped. The labs had up
  to 9 cryostats and 21 trips, with ties, instant restarts, trips at 0h00m, cold starts, resumes,
  boil-offs and cryostats that weren't started. A tenth were run twice, and printed the same.
- Lab files that were cut short, doubled, nested, in UTF-16, with a byte order mark, with a repeated
  or misspelled field, or reached by a link or a pipe. Also 40 spellings of `start_kelvin`, the largest
  numbers, and odd or look-alike names. Each ran correctly or was refused with exit code 2, apart from
  the names in the last item below.
- 32 spellings of a trip's time, overlapping trips, options before the file, and a full output device.
- Size. 50,000 stages take 0.1 s, and ten years of daily trips 3 s. With the example's cryostats
  copied, 30 take 0.02 s, 300 take 1 s and 1,000 take 14 s.
- Four slips, each planted in a scratch copy: a vent that delivers only part of its gas, a cryostat
  that only asks for the tank every other minute, a hold and a vent before the sensor has confirmed,
  and a log line that names the wrong equipment. Each passed `stet prove` and failed the tests, so
  README.md should list them as only tested.

### For the owner to decide
None of these is counted as a bug.
1. **The summary leaves out the waits of a cryostat that wasn't started.** This is the open question
   in NOTES.md. In examples/lab.json, give cedar `"start_kelvin": 4` and
   `"boil_off": { "kelvin": 10, "rise_bar": 9, "minutes": 10 }`, and run `alder birch --trip south@2h`.
   Cedar waits 1h37m to boil off, which only the log shows. Birch takes 8h39m in place of 5h39m, and
   the summary says that it waited for cedar, which has no entry there.
2. **A trip in the minute when a vent would close makes the cryostat vent it all again.** Give alder
   `"start_kelvin": 30` and `"resume_kelvin": 77`, and run `alder --trip north@35m`. Its vent has been
   open for all of its 20 minutes, but NOTES.md has the stage unfinished. So the tank takes the 6 bar
   twice, and alder takes 3h32m. With the trip a minute later, it vents once and takes 2h57m.
3. **There's no longest run,** as NOTES.md says. A `hold_minutes` of 1000000000000 is accepted, and the
   run then goes quiet with no warning. It was stopped after 10 s.
4. **A few blank-looking characters still tell names apart.** `a`, and `a` followed by U+2800 (the blank
   Braille pattern) or U+FFF9, are accepted as two names. A technician is unlikely to type either.

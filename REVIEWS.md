# Reviews

## 2027-01-09, after `swap` was added

I found no wrong count, division or swap, and no panic. There's one small bug, about time.

### What I tried
- 20,000 random classes of up to 10 pupils, against a brute-force search written for this review.
  They mixed closed projects, `--wishes`, pairs, `fix`, `unfix` and `best`. Counts, numbers, marks,
  partners, teams and 200,000 swaps, answered or refused, all agreed. So did counts by formula, on
  classes of 62 to 200 pupils in very large teams.
- 940 random classes of 18 to 99 pupils, for time and peak memory. About 100 were asked again near
  the lowest limit that they fit in, as was `partners` on up to 49,153 pupils. None went over.
- Odd names, line endings, encodings, ranges, numbers and options. A class file that's doubled,
  linked, piped in, or replaced during a session. The program's output as its input, a full disk,
  and a session at a terminal with refused questions.
- Whether draws are even, over 105,000 with no seed and the first draws of 3,900 seeds. They are.

### Bugs
1. **A class of 60 or 70 can run for minutes, which README.md says only of far larger ones.** The
   input is made up to be hard, so few teachers will meet it. Pupils sit at tables of five, and
   neighbors must be kept apart:

   ```sh
   { echo 'project Play size 29-41 teams 2'
     for i in $(seq 0 69); do echo "pupil s$i wants Play"; done
     for i in $(seq 0 69); do echo "apart s$i s$((i / 5 * 5 + (i + 1) % 5))"; done
   } > tables.txt
   tmp/main tables.txt count
   ```

   - Right: `0 divisions`, in seconds. A team can take only two from each of the 14 tables, so none
     reaches 29. There's no time limit, but the owner asked that README.md say which classes can run
     for long. It names just two kinds: 100 or more pupils in teams of 40 or more, and tens of
     thousands of projects.
   - Seen: no output after 400 s, in under 2 MiB, when I stopped it. With 50 pupils and
     `size 21-29` it took 3 s, with 55 and `size 23-32` 20 s, and with 60 and `size 25-35` 118 s.

### For the owner to decide
README.md or NOTES.md names all but the last of these.
- **Following the advice on a refused swap loses the teacher's division.** In the example class,
  after `fix Robots Ann Finn Jo`, `swap 1 Jo Gus` is refused, and README.md says to `unfix` first.
  The same swap then starts from another division, and prints the teacher's own with Jo and Gus
  unmoved, as Division 75. `best off` renumbers too. README.md warns of this, but the program
  doesn't, and no question gives a division's new number. It bears on the open question in NOTES.md.
- **Some plain classes are refused at the default limit:** 30 pupils in any teams of 3, 32 in any
  pairs, and 30 who all want only `project Play size 10-30 teams 1`, which has one division. The
  `--wishes` hint can't help these, and nothing says what limit would do.
- **A long run gives no sign of life.** 150 pupils in teams of 50, with 600 random pairs to keep
  apart, had printed nothing when I stopped it after 130 s.
- **Turkish names don't match in the other case.** `partners IŞIK` doesn't find Işık, nor
  `partners ipek` İpek. The question is refused, so no answer is wrong.

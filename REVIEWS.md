# Reviews

## 2027-01-09, after `swap` was added

I found no wrong count, division or swap, and no panic. There's one small bug, about time.

### What I tried
- 20,000 random classes of up to 10 pupils, against a brute-force search written for this review.
  They mixed closed projects, `--wishes`, pairs, `fix`, `unfix` and `best`. Counts, numbers, marks,
  partners, teams and 200,000 swaps, answered or refused, all agreed. So did counts by formula, on
  classes of 62 to 200 pupils in very large teams.
- 940 random classes of 18 to 99 pupils, for time and peak memory. About 100 were asked again near
  the lowest limit that they fit in, as was `partners` on up to 49,153 pupils. None went over.
- Odd names, line endings, encodings, ranges, numbers and options. A class file that's doubled,
  linked, piped in, or replaced during a session. The program's output as its input, a full disk,
  and a session at a terminal with refused questions.
- Whether draws are even, over 105,000 with no seed and the first draws of 3,900 seeds. They are.

### Bugs
1. **A class of 60 or 70 can run for minutes, which README.md says only of far larger ones.** The
   input is made up to be hard, so few teachers will meet it. Pupils sit at tables of five, and
   neighbors must be kept apart:

   ```sh
   { echo 'project Play size 29-41 teams 2'
     for i in $(seq 0 69); do echo "pupil s$i wants Play"; done
     for i in $(seq 0 69); do echo "apart s$i s$((i / 5 * 5 + (i + 1) % 5))"; done
   } > tables.txt
   tmp/main tables.txt count
   ```

   - Right: `0 divisions`, in seconds. A team can take only two from each of the 14 tables, so none
     reaches 29. There's no time limit, but the owner asked that README.md say which classes can run
     for long. It names just two kinds: 100 or more pupils in teams of 40 or more, and tens of
     thousands of projects.
   - Seen: no output after 400 s, in under 2 MiB, when I stopped it. With 50 pupils and
     `size 21-29` it took 3 s, with 55 and `size 23-32` 20 s, and with 60 and `size 25-35` 118 s.

### For the owner to decide
README.md or NOTES.md names all but the last of these.
- **Following the advice on a refused swap loses the teacher's division.** In the example class,
  after `fix Robots Ann Finn Jo`, `swap 1 Jo Gus` is refused, and README.md says to `unfix` first.
  The same swap then starts from another division, and prints the teacher's own with Jo and Gus
  unmoved, as Division 75. `best off` renumbers too. README.md warns of this, but the program
  doesn't, and no question gives a division's new number. It bears on the open question in NOTES.md.
- **Some plain classes are refused at the default limit:** 30 pupils in any teams of 3, 32 in any
  pairs, and 30 who all want only `project Play size 10-30 teams 1`, which has one division. The
  `--wishes` hint can't help these, and nothing says what limit would do.
- **A long run gives no sign of life.** 150 pupils in teams of 50, with 600 random pairs to keep
  apart, had printed nothing when I stopped it after 130 s.
- **Turkish names don't match in the other case.** `partners IŞIK` doesn't find Işık, nor
  `partners ipek` İpek. The question is refused, so no answer is wrong.

## 2027-01-09, a second review of the same code

This looked where the first didn't. I found no wrong answer, and no memory overrun. There are two
small bugs, both on unlikely input. The first review's bug is still open too.

### What I tried
- Larger classes against an exact counter written for this review, each built around a known
  division: 573 of 11 to 18 pupils, and 270 of 66 to 150 with most pairs kept apart. Counts, teams,
  wish counts and the best divisions' partners all agreed, also after one `fix` and after two.
- 197 ordinary classes against earlier builds. Seeded draws and their numbers are as they were before
  `best` and before `swap`, and no class needs more than 4.7% more memory than before `best`.
  Shuffling a file's projects and pupils never changed its count.
- Memory at limits from 2500M to 18000M, since the tests stop at 1G. The closest peak was 68 MiB
  under its limit. I tried nothing higher, as the machine has 24 GiB.
- Memory at the lowest limit that a class fits in: long sessions of `fix`, `best` and `unfix` on 154
  classes, and the longest questions on very dense files and on names of up to 1.5 MB.
- Ranges at the limits of the number types, the example class cut short at every byte, no-break
  spaces and invisible marks, closed input, and another program asking one question at a time.
- The time of `swap` against `show`, on the last division of three large classes. It's a few times
  as long at most, as NOTES.md says.

### Bugs
1. **A huge least number of teams crashes the program.**

   ```sh
   printf 'project P size 1 teams 999999999999999\npupil Ann wants P\n' > huge.txt
   tmp/main huge.txt count
   ```

   - Right: `0 divisions`, as for `teams 281474976710656`, since a class that can't be divided isn't
     an error. Or a bad range with exit code 2, as for `teams 999999999999999999`.
   - Seen: `stopped: Where at src/plan.stet:66 (not a valid Limits)`, a stack trace and exit code
     101. It starts at `teams 281474976710657`. The same number as only the top of a range is fine.

2. **A long script of short questions is refused unless its lines end in a line feed.**

   ```sh
   yes draw | head -4000 | tr '\n' '\r' | tmp/main examples/class.txt
   ```

   - Right: 4,000 draws, as with line feeds. NOTES.md says that any of Unicode's line breaks ends a
     line among the questions, so each line here has four bytes. It also says to give a long script
     on standard input.
   - Seen: no answer, `line 1 is too long` and exit code 2. With 3,000 such lines, all are answered.
     U+2028 does the same. test/memory.py expects this refusal for `count` and a long run of CRs, so
     the owner may prefer to change the rule in NOTES.md.

### For the owner to decide
Neither README.md nor NOTES.md names these.
- **The order of the `project` lines can decide whether a class is refused.** Reversing them changed
  the outcome at the default limit for 8 of 200 ordinary classes, of 28 to 32 pupils. This one needs
  1120M. With its projects listed from H to A it needs 284M, and has 132131192073 divisions. The
  refusal only suggests `--wishes 2`, which leaves about one in 700 of them.

  ```sh
  { for p in A B C D E F G H; do echo "project $p size 3-4 teams 0-2"; done
    i=0
    for w in HEC GD AGD AHG HF AGC GBH FDB FH FEC DBF CH FE EA \
             DFC HF GE EG EC ADC GCF DEA DHG CD CE BAC HGD AE; do
      echo "pupil s$((i += 1)) wants $(echo $w | sed 's/./& /g')"
    done
  } > order.txt
  tmp/main order.txt count
  ```

- **A large class with very little freedom can be too complex,** though README.md says that freedom
  matters more than the number of pupils. Besides the 270 above, 78 such made-up classes were
  refused at the default limit. One had 140 pupils, 209 allowed teams and 54 divisions.
- **A question that isn't quoted gets a misleading refusal.** `tmp/main examples/class.txt show 5`
  says `show: that isn't a question`, and doesn't mention quotes. With `best off`, it first prints
  the answer to `best`. Both exit with 1.
- **A name with a zero-width space (U+200B) is another name.** If Ann is listed twice, once pasted
  with that mark, nothing is reported, and each division places two pupils who both look like Ann.

# All the Possible Project Teams

`teams` holds every allowed division of a class into project teams as a zero-suppressed decision
diagram. From that it counts the divisions, shows who can still work together and draws one fairly.
You can fix a team, or keep only the divisions that meet the pupils' wishes best, and ask again.

    stet build -o tmp/teams

```
$ tmp/teams examples/class.txt count 'partners Gus' 'fix Robots Ann Finn Jo' 'partners Gus' draw --seed 1
1050 divisions
Gus: Ann Bo Cy Di Eve Finn Hal Jo Kit
46 divisions
Gus: Cy Di Eve Hal Kit
Division 6 of 46
  Robots: Ann Finn Jo
  Garden: Cy Hal
  Garden: Di Kit
  Garden: Eve Gus
  Radio: Bo Ida Lev
```

## The class file

```
project Robots size 2-3 teams 1   # Exactly one team, of two or three pupils
project Garden size 1-2           # Any number of teams, or none
project Play size 10-15 teams 0   # Closed: it has no teams, and wishes for it are ignored
pupil Ann wants Robots Garden Play
pupil Bo wants Robots Garden
pupil Cy wants Robots
apart Ann Bo                      # Never in the same team
```

A name is one word, in upper or lower case alike, and has to be listed before another line uses it.
The projects on a pupil's line are wish 1, wish 2 and so on. A closed project takes no rank, so Play
would make no difference even if Ann had listed it first.

Six invisible characters that often come with pasted text make no difference to a name, here or in a
question: U+00AD, U+200B, U+200C, U+200D, U+2060 and U+FEFF. It still prints as it was listed, and
listing one that has nothing else in it is an error. Nor does it matter whether an accented letter
was typed as one character or two, or whether there's a no-break space at either end. Other
lookalikes, such as a Latin A and a Cyrillic А, are different names. Turkish İ and ı don't match i
and I, so `IŞIK` doesn't find Işık.

## Questions

Give each question as one argument, in quotes if it has several words. With none,
`tmp/teams examples/class.txt` reads them from standard input, one to a line, so you can keep asking
without building the diagram again.

| Question | Answer |
|-|-|
| `count` | How many divisions remain |
| `partners [PUPIL...]` | Who can still work with each pupil, or with these |
| `teams` | The teams that are in a remaining division |
| `teams all` | Every allowed team, even one that's in no division |
| `show NUMBER` | The division with this number, from 1 up to the count |
| `draw` | One remaining division, each as likely as any other. `--seed N` makes draws repeatable |
| `swap NUMBER PUPIL PUPIL` | The division with this number, as it would be if these two changed places |
| `fix PROJECT PUPIL...` | Keeps only the divisions that have this team, and numbers them afresh |
| `unfix PUPIL` | Releases the fixed team that this pupil is in |
| `unfix PUPIL NUMBER` | The same, and says the new number of the division that had this one |
| `best` | Keeps only the best of the divisions that have every fixed team, and numbers them afresh |
| `best off` | Ends that, and brings back the earlier numbers. A run starts with it off |
| `best off NUMBER` | The same, and says the new number of the division that had this one |
| `help` | This list |

The exit code is 1 for a question that's refused, 2 for a bad class file or option or for input that
can't be read, and 3 for a class that's too complex.

A division's number depends only on the class file, `--wishes`, the fixed teams and whether `best` is
on. The order of the questions makes no difference.

## Swapping two pupils

Division 500 has Gus on Robots, and Jo with Hal.

```
$ tmp/teams examples/class.txt 'swap 500 Gus Jo'
Division 795 of 1050
  Robots: Bo Finn Jo
  Garden: Ann Kit
  Garden: Di Eve
  Garden: Gus Hal
  Radio: Cy Ida Lev
```

Both numbers are the ones that `show` takes, also after `fix` or `best`. A swap is only a look, and
changes no later answer. It's refused if the two are in the same team, or if the result isn't a
remaining division, and so has no number. The message then says why:
- A pupil would get a project that they didn't sign up for, or a wish that `--wishes` left out.
- A pair who must be kept apart would share a team.
- It would break up a fixed team.
- `best` is on, and the result isn't among the best.

For the last two it also names the question to ask next: `best off` if `best` is on, and otherwise
`unfix`. Those number the divisions afresh, so give them your division's number, and they say what it
has become.

```
$ tmp/teams examples/class.txt 'fix Robots Ann Finn Jo' 'swap 1 Jo Gus'
46 divisions
teams: swap 1 Jo Gus: Jo is in a fixed team. Ask `unfix Jo 1`, and then swap in the division that it names
$ tmp/teams examples/class.txt 'fix Robots Ann Finn Jo' 'unfix Jo 1'
46 divisions
1050 divisions
Division 1 is now Division 75
```

So `swap 75 Jo Gus` is the swap that you wanted. While `best` is on, an `unfix` can bring back
divisions that beat yours, and then it says `Division 1 is no longer among the best`.

## Giving pupils their first wishes

```
$ tmp/teams examples/class.txt best 'show 1'
78 divisions
  wish 1: 9 pupils
  wish 2: 3 pupils
Division 1 of 78
  Robots: Ann Finn Gus Jo
  Garden: Cy Eve
  Garden: Di (2) Hal Kit
  Radio: Bo (2) Ida Lev (2)
```

To compare two divisions, take the highest wish number that they give to different numbers of pupils.
The one that gives it to fewer is better, so any number of second wishes is better than one third.
All that tie for the best remain.

While `best` is on, every question but `teams all` sees only those. A count says how many pupils get
each wish, and `show` and `draw` mark those who don't get their first. You can overrule it: a `fix` is
accepted just as with `best off`, even if no best division has the team. After each `fix` or `unfix`,
the best are chosen afresh.

`--wishes N` uses only each pupil's first N wishes, as if the later ones were struck from the file.
Try `--wishes 2` on a class that's too complex with three. **If `--wishes N` leaves any division with
your fixed teams, its best are the whole class's best,** though their numbers may differ. If it leaves
none, try a higher N.

## How large a class fits

A class that needs more than 1 GiB is refused before any question is answered. `--memory 4G` sets
another limit, up to 32G. What matters is how much freedom the pupils have, more than their number.
Every allowed team is listed first, so an open project that takes any 10 to 30 of 30 pupils is too
complex, however few divisions there are.

| Class | Divisions | Time | Peak memory | Needs `--memory` |
|-|-:|-:|-:|-:|
| 30 pupils with 2 wishes among 8 projects, in teams of 3-4 | 2 × 10⁹ | 0.1 s | 26 MiB | 46M |
| The same with 3 wishes, and one team to a project | 8 × 10¹⁰ | 3.7 s | 1167 MiB | 1384M |
| The same with the wishes spread evenly, and nobody kept apart | 4 × 10¹¹ | 9.0 s | 3917 MiB | 4384M |
| examples/thirty.txt: 2 wishes among 5 projects, of 1-2 teams each | 1 × 10¹³ | 3.8 s | 677 MiB | 728M |
| 24 pupils in any teams of 3 | 9 × 10¹² | 0.6 s | 300 MiB | 428M |
| 24 pupils in any teams of 4 | 5 × 10¹² | 4.5 s | 1690 MiB | 1968M |

slow/sizes.py makes these classes and prints the table. The first two have random wishes and four
pairs to keep apart, and other wishes can need several times as much memory, or as little.

**The order of the `project` lines can decide whether a class fits,** and the program doesn't look for
the best order. One class of 28 needs 1120M, but fits in 284M with its eight projects reversed
(test/order.py). So if a class is refused, try listing them in another order. That can change the
divisions' numbers, but never their count.

The limit includes room for `best`. Choosing the best can take about as long again as the table says,
and longer if they give many different wish numbers. So can each `fix` and `unfix` while it's on.

There's no time limit. Most classes take a few seconds for each GiB that they use, but two kinds can
run for minutes or longer in little memory:
- A class of 100 or more, in teams of 40 or more, with a few pairs to keep apart for each pupil.
  Listing its teams means trying a great many near misses.
- A class with tens of thousands of projects. 20,000 took a second, and 100,000 half a minute.

## What's proved, checked and tested

The program first builds a diagram of the divisions, and then answers questions from it. The proofs
show that the answers are true to that diagram. **That it holds the right divisions is only tested:**
that it has every allowed one and no other, that each places every pupil once, and that no team is
listed twice. The rules below rely on that.

**Proved,** of each answer as it's worked out, before it's printed:
- The count is exactly how many divisions remain, however large that is.
- `show` accepts just the numbers from 1 up to the count. Each remaining division has one of them,
  and no two numbers give the same teams.
- Each remaining division is as likely to be drawn as any other, if the random bytes are fair.
- In a swap's result, the two pupils have changed places and nobody else has moved. A swap is
  accepted exactly when they're in different teams and the result is a remaining division. Swapping
  them again gives back the first number.
- What remains is exactly the divisions that have every fixed team. With `best` on, it's those of
  them that none of them beats. Their numbers don't depend on the order of the questions.
- A `fix` is accepted exactly when the team is allowed, none of its pupils is in a fixed team, and
  some division has both it and the fixed teams. `best` makes no difference to that.
- `unfix` releases just that pupil's team.
- The new number that `unfix` or `best off` gives has exactly the teams that the old one had. It
  gives none only if `best` is on and the division is no longer among the best.
- `best` leaves a division whenever there was one. Its wish counts are true of each that it leaves.
- `partners` and `teams` give exactly the pairs and the teams that are in a remaining division.
- A refused question prints no answer, and leaves the fixed teams, `best` and the divisions as they
  were.
- The program keeps its own tally of memory, which includes its teams, nodes and counts. If that
  would grow too large, no question is answered, and the exit code is 3. That the real memory stays
  within `--memory` is only tested.

**Checked on every run.** The program would stop sooner than break one of these.
- A division that's shown, drawn or swapped places each pupil exactly once, and obeys the sign-ups, the
  limits and the pairs to keep apart. That check is proved to accept just such divisions.
- No division in the diagram has the same team twice.

**Only tested:**
- That the diagram holds the right divisions, and that `teams all` lists just the allowed teams. The
  diagram is compared in full with a model on classes of up to 7 pupils, and every path is checked on
  classes of up to 13. Counts, teams, partners and swaps, with `best` on and off, are compared with a
  plain search on classes of up to 120 (test/reference.py), and counts with formulas on up to 1,000
  (test/large.py). Large teams with many pairs to keep apart are counted another way on classes of
  up to 80 (test/tight.py).
- That a class which fits is accepted, and that each question comes to an answer.
- That no class file or question crashes the program. Ranges are tried around every power of two, and
  each question with every short list of some sample words.
- That ordinary classes go on needing as little memory. test/memory_needs.py has 13, and fails if
  the limit that one needs is a twentieth above what it was before `best`, or a tenth below, or if
  its peak rises by both a fifth and 24 MiB.
- That a closed project gives the same answers as striking it from the file, and needs no more
  memory, on random classes of up to 10 pupils.
- The same of `--wishes` and the wishes that it leaves out. That its best are the whole class's best
  is tested on the model.
- That listing the projects in another order gives the same divisions.
- That the divisions keep their numbers from one version to the next, on 300 random classes.
- Reading the class file, matching its names and ranking its wishes. Working out what a question asks,
  and of which pupils. Printing the answers, with their wish counts and marks.
- Which reason and hints a refusal gives, and that a swap leaves later draws alone.
- That `unfix` and `best off` do the same with a good number as with none, and that following the
  advice on a refused swap leads to that swap of the same division.
- That the random bytes are even, by statistics, and that they differ between runs with no `--seed`.
- That the whole process stays within `--memory`. That needs the tally to leave nothing out, to
  count memory before it's taken, and to match what's really used. test/memory.py,
  test/memory_stages.py and slow/memory_random.py measure it at limits up to 1G. It relies on a
  margin for the allocator that was measured on Linux. The program needs about 1 MiB just to refuse
  a class, and questions that are given as arguments aren't counted.

## How it works

| In src/ | Job |
|-|-|
| class, class_file, rules | The class, its file, and what makes a division allowed |
| order, candidates, team_list, plan | List the allowed teams, in stages that each give a division at most one |
| frontier, headcounts, choices, search | Find the states between the stages, and merge equal ones |
| diagram, counts | Reduce those to the diagram, and count the endings below each node |
| filter, lightest, best | Close the edges that lead to a fixed team's rivals, or only to worse divisions |
| divisions, dice, swap | Number, filter and draw the divisions, and find the result of a swap |
| endings, proofs/ | What a diagram means, and lemmas about it. These aren't compiled |
| budget, key_table, bitmap_index, edge_stack | The memory limit, a hash table, an index of the teams, and the search's edges |
| session, main | The questions and the command line |

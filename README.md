# All the Possible Project Teams

A teacher has to divide a class into project teams. The pupils have signed up for the projects that
they want, each project takes teams of certain sizes, and some pairs must be kept apart. Finding one
division that works is hard enough by hand, and it doesn't show whether there was a better one.

`teams` is a command that finds them all. It counts the divisions, shows who can still work together,
keeps those that meet the pupils' wishes best and draws one fairly. You can fix a team that you like,
and ask again.

There can be trillions of divisions, so it holds them in a zero-suppressed decision diagram, which is
a graph that stores their common endings only once. You don't need to know about that to use it.

## From a class to a draw

Describe your class in a text file. This one is examples/class.txt.

```
# Twelve pupils choose their spring projects.
project Robots size 3-4 teams 1
project Garden size 2-3
project Radio size 2-4 teams 0-1

pupil Ann wants Robots Garden
pupil Bo wants Robots Radio
pupil Cy wants Garden Radio
pupil Di wants Robots Garden Radio
pupil Eve wants Garden
pupil Finn wants Robots
pupil Gus wants Robots Garden
pupil Hal wants Garden Radio
pupil Ida wants Radio
pupil Jo wants Robots Garden
pupil Kit wants Garden Radio
pupil Lev wants Robots Radio

apart Ann Bo
apart Eve Hal
apart Finn Lev
```

Build the program from the top of this project.

    stet build -o tmp/teams

Then give it the file and some questions. Here `count` says how many divisions there are, `best` keeps
those that meet the wishes best, and `draw` picks one of those at random.

```
$ tmp/teams examples/class.txt count best draw --seed 1
1050 divisions
78 divisions
  wish 1: 9 pupils
  wish 2: 3 pupils
Division 70 of 78
  Robots: Bo Di Finn Jo
  Garden: Ann (2) Cy
  Garden: Eve Gus (2)
  Garden: Hal Kit
  Radio: Ida Lev (2)
```

Each of the last five lines is a team, and (2) marks a pupil who gets their second wish. `--seed 1`
makes the draw come out as it does here, so leave it out for a fresh one.

## The class file

Each line lists a project, a pupil, or a pair who must be kept apart. A word that begins with `#`
starts a comment.

```
project Robots size 2-3 teams 1   # Exactly one team, of two or three pupils
project Garden size 1-2           # Any number of teams, or none
project Play size 10-15 teams 0   # Closed: it has no teams, and wishes for it are ignored
pupil Ann wants Robots Garden Play
pupil Bo wants Robots Garden
pupil Cy wants Robots
apart Ann Bo                      # Never in the same team
```

A name is one word, in upper or lower case alike, and has to be listed before another line uses it.
The projects on a pupil's line are wish 1, wish 2 and so on. A closed project takes no rank, so Play
would make no difference even if Ann had listed it first.

Six invisible characters that often come with pasted text make no difference to a name, here or in a
question: U+00AD, U+200B, U+200C, U+200D, U+2060 and U+FEFF. It still prints as it was listed, and
listing one that has nothing else in it is an error. Nor does it matter whether an accented letter
was typed as one character or two, or whether there's a no-break space at either end. Other
lookalikes, such as a Latin A and a Cyrillic А, are different names. Turkish İ and ı don't match i
and I, so `IŞIK` doesn't find Işık.

## Questions

Give each question as one argument, in quotes if it has several words. With none,
`tmp/teams examples/class.txt` reads them from standard input, one to a line, so you can keep asking
without building the diagram again.

| Question | Answer |
|-|-|
| `count` | How many divisions remain |
| `partners [PUPIL...]` | Who can still work with each pupil, or with these |
| `teams` | The teams that are in a remaining division |
| `teams all` | Every allowed team, even one that's in no division |
| `show NUMBER` | The division with this number, from 1 up to the count |
| `draw` | One remaining division, each as likely as any other. `--seed N` makes draws repeatable |
| `fix PROJECT PUPIL...` | Keeps only the divisions that have this team, and numbers them afresh |
| `unfix PUPIL` | Releases the fixed team that this pupil is in |
| `unfix PUPIL NUMBER` | The same, and says the new number of the division that had this one |
| `best` | Keeps only the best of the divisions that have every fixed team, and numbers them afresh |
| `best off` | Ends that, and brings back the earlier numbers. A run starts with it off |
| `best off NUMBER` | The same, and says the new number of the division that had this one |
| `swap NUMBER PUPIL PUPIL` | The division with this number, as it would be if these two changed places |
| `help` | This list |

The exit code is 1 for a question that's refused, 2 for a bad class file or option or for input that
can't be read, and 3 for a class that's too complex.

A division's number depends only on the class file, `--wishes`, the fixed teams and whether `best` is
on. The order of the questions makes no difference.

## Giving pupils their first wishes

The question `best` keeps only the divisions that meet the pupils' wishes best, until you ask
`best off`. In the example, no division gives everyone their first wish, and the best 78 give three
pupils their second.

To compare two divisions, take the highest wish number that they give to different numbers of pupils.
The one that gives it to fewer is better, so any number of second wishes is better than one third.
All that tie for the best remain.

While `best` is on, every question but `teams all` sees only those. A count says how many pupils get
each wish, and `show` and `draw` mark those who don't get their first. You can overrule it: a `fix` is
accepted just as with `best off`, even if no best division has the team. After each `fix` or `unfix`,
the best are chosen afresh.

`--wishes N` uses only each pupil's first N wishes, as if the later ones were struck from the file.
Try `--wishes 2` on a class that's too complex with three. **If `--wishes N` leaves any division with
your fixed teams, its best are the whole class's best,** though their numbers may differ. If it leaves
none, try a higher N.

## Swapping two pupils

A swap shows what a division would be if two pupils changed places. In the example class, Division 500
has Gus on Robots, and Jo with Hal.

```
$ tmp/teams examples/class.txt 'swap 500 Gus Jo'
Division 795 of 1050
  Robots: Bo Finn Jo
  Garden: Ann Kit
  Garden: Di Eve
  Garden: Gus Hal
  Radio: Cy Ida Lev
```

Both numbers are the ones that `show` takes, also after `fix` or `best`. A swap is only a look, and
changes no later answer. It's refused if the two are in the same team, or if the result isn't a
remaining division, and so has no number. The message then says why:
- A pupil would get a project that they didn't sign up for, or a wish that `--wishes` left out.
- A pair who must be kept apart would share a team.
- It would break up a fixed team.
- `best` is on, and the result isn't among the best.

For the last two it also names the question to ask next: `best off` if `best` is on, and otherwise
`unfix`. Those number the divisions afresh, so give them your division's number, and they say what it
has become.

```
$ tmp/teams examples/class.txt 'fix Robots Ann Finn Jo' 'swap 1 Jo Gus'
46 divisions
teams: swap 1 Jo Gus: Jo is in a fixed team. Ask `unfix Jo 1`, and then swap in the division that it names
$ tmp/teams examples/class.txt 'fix Robots Ann Finn Jo' 'unfix Jo 1'
46 divisions
1050 divisions
Division 1 is now Division 75
```

So `swap 75 Jo Gus` is the swap that you wanted. While `best` is on, an `unfix` can bring back
divisions that beat yours, and then it says `Division 1 is no longer among the best`.

## How large a class fits

A class that needs more than 1 GiB is refused as too complex, before any question is answered.
`--memory 4G` sets another limit, up to 32G. How much freedom the pupils have usually matters more
than their number.

| Class | Divisions | Time | Peak memory | Needs `--memory` |
|-|-:|-:|-:|-:|
| 30 pupils with 2 wishes among 8 projects, in teams of 3-4 | 2 × 10⁹ | 0.1 s | 26 MiB | 46M |
| The same with 3 wishes, and one team to a project | 8 × 10¹⁰ | 3.7 s | 1167 MiB | 1384M |
| The same with the wishes spread evenly, and nobody kept apart | 4 × 10¹¹ | 9.0 s | 3917 MiB | 4384M |
| examples/thirty.txt: 2 wishes among 5 projects, of 1-2 teams each | 1 × 10¹³ | 3.8 s | 677 MiB | 728M |
| 24 pupils in any teams of 3 | 9 × 10¹² | 0.6 s | 300 MiB | 428M |
| 24 pupils in any teams of 4 | 5 × 10¹² | 4.5 s | 1690 MiB | 1968M |

slow/sizes.py makes these classes and prints the table. The first two have random wishes and four
pairs to keep apart, and other wishes can need several times as much memory, or as little.

**The order of the `project` lines can decide whether a class fits,** and the program doesn't look for
the best order. One class of 28 needs 1120M, but fits in 284M with its eight projects reversed
(test/order.py). So if a class is refused, try listing them in another order. That can change the
divisions' numbers, but never their count.

The limit includes room for `best`. Choosing the best can take about as long again as the table says,
and longer if they give many different wish numbers. So can each `fix` and `unfix` while it's on.

### Classes that are too complex

When a class is refused, the message may suggest `--wishes` or another order of the projects. Those
don't always help.
- Some plain classes are too complex for the default limit, and neither hint helps them. Examples are
  28 pupils in any teams of 4, 30 in any teams of 3, and 32 in any pairs.
- Every allowed team is listed first. So an open project that takes any 10 to 30 of 30 pupils is too
  complex, however few divisions there are.
- A large class with very little freedom can be too complex as well. One made-up class of 140 pupils
  was refused at the default limit, though it had only 209 allowed teams and 54 divisions.

### Classes that take a long time

There's no time limit, and a long run prints nothing while it works. Most classes take a few seconds
for each GiB that they use, but three kinds can run for minutes or longer in little memory.
- One is a class of 100 or more, in teams of 40 or more, with a few pairs to keep apart for each
  pupil. Listing its teams means trying a great many near misses.
- Another is a class in two large teams, with its pairs to keep apart in rings of five, as when
  neighbors at round tables mustn't work together. With `size 23-32 teams 2`, 55 pupils took 40 s,
  and with `size 25-35 teams 2`, 60 took 215 s.
- The third is a class with tens of thousands of projects. 20,000 took a second, and 100,000 took half
  a minute.

## What's proved, checked and tested

What's proved holds for every input, and `stet prove --thorough` confirms it. What's tested has only
been tried on examples, which `stet test --thorough --scripts` runs.

The program first builds a diagram of the divisions, and then answers questions from it. The proofs
show that the answers are true to that diagram. **That it holds the right divisions is only tested:**
that it has every allowed one and no other, that each places every pupil once, and that no team is
listed twice. The rules below rely on that.

### Proved

These are proved of each answer as it's worked out, before it's printed.
- The count is exactly how many divisions remain, however large that is.
- `show` accepts just the numbers from 1 up to the count. Each remaining division has one of them,
  and no two numbers give the same teams.
- Each remaining division is as likely to be drawn as any other, if the random bytes are fair.
- In a swap's result, the two pupils have changed places and nobody else has moved. A swap is
  accepted exactly when they're in different teams and the result is a remaining division. Swapping
  them again gives back the first number.
- What remains is exactly the divisions that have every fixed team. With `best` on, it's those of
  them that none of them beats. Their numbers don't depend on the order of the questions.
- A `fix` is accepted exactly when the team is allowed, none of its pupils is in a fixed team, and
  some division has both it and the fixed teams. `best` makes no difference to that.
- `unfix` releases just that pupil's team.
- The new number that `unfix` or `best off` gives has exactly the teams that the old one had. It
  gives none only if `best` is on and the division is no longer among the best.
- `best` leaves a division whenever there was one. Its wish counts are true of each that it leaves.
- `partners` and `teams` give exactly the pairs and the teams that are in a remaining division.
- A refused question prints no answer, and leaves the fixed teams, `best` and the divisions as they
  were.
- The program keeps its own tally of memory, which includes its teams, nodes and counts. If that
  would grow too large, no question is answered, and the exit code is 3. That the real memory stays
  within `--memory` is only tested.

### Checked on every run

The program would stop sooner than break one of these.
- A division that's shown, drawn or swapped places each pupil exactly once, and obeys the sign-ups, the
  limits and the pairs to keep apart. That check is proved to accept just such divisions.
- No division in the diagram has the same team twice.

### Only tested

**The diagram holds the right divisions, and `teams all` lists just the allowed teams.** That's tested
in five ways.

| What's checked | Most pupils | Where |
|-|-:|-|
| The whole diagram agrees with a plain model. | 7 | src/diagram.tests |
| Every path places each pupil once, within the limits. | 13 | src/diagram.tests |
| Large teams with many pairs to keep apart agree with another way of counting. | 80 | test/tight.py |
| Counts, teams, partners and swaps agree with a plain search, with `best` on and off. | 120 | test/reference.py |
| Counts agree with formulas. | 1,000 | test/large.py |

**The input is read rightly, and the answers are worded rightly.**
- The class file is read, its names are matched and its wishes are ranked as this page says.
- Each question is taken to ask the right thing, of the right pupils, and comes to an answer.
- The answers are printed rightly, with their wish counts and marks.
- A refusal gives the right reason and hints.
- No class file or question crashes the program. Ranges are tried around every power of two, and each
  question with every short list of some sample words.

**What shouldn't change an answer doesn't.**
- A closed project gives the same answers as striking it from the file, and needs no more memory. So
  do the wishes that `--wishes` leaves out. Both are tried on random classes of up to 10 pupils.
- If `--wishes` leaves any division, its best are the whole class's best. That's tried on the model.
- Listing the projects in another order gives the same divisions.
- The divisions keep their numbers from one version to the next, on 300 random classes.
- `unfix` and `best off` do the same with a good number as with none.

**Draws and swaps behave as described.**
- The random bytes are even, by statistics, and they differ between runs with no `--seed`.
- A swap leaves later draws alone.
- Following the advice on a refused swap leads to that swap of the same division.

**The memory limit is kept.**
- A class that fits is accepted.
- The whole process stays within `--memory`, as test/memory.py, test/memory_stages.py and
  slow/memory_random.py measure at limits up to 1G. For that, the tally has to leave nothing out, count
  memory before it's taken, and match what's really used. It relies on a margin for the allocator that
  was measured on Linux. The program needs about 1 MiB just to refuse a class, and questions that are
  given as arguments aren't counted.
- Ordinary classes go on needing as little memory. test/memory_needs.py has 13. It fails if the limit
  that one needs is a twentieth above what's recorded, or a tenth below, or if its peak rises by both a
  fifth and 24 MiB.

## How it works

| In src/ | Job |
|-|-|
| input | The lines, words and comments of a class file or a question |
| class, class_file, rules | The class, its file, and what makes a division allowed |
| order, candidates, team_list, plan | List the allowed teams, in stages that each give a division at most one |
| frontier, headcounts, choices, search | Find the states between the stages, and merge equal ones |
| diagram, counts | Reduce those to the diagram, and count the endings below each node |
| filter, lightest, best | Close the edges that lead to a fixed team's rivals, or only to worse divisions |
| divisions, divisions/ | Keep the divisions that remain, number them, find partners, and fix teams |
| dice, swap | Draw a division, and find the result of a swap |
| endings, divisions/terms, proofs/ | What a diagram means, and lemmas about it. These aren't compiled |
| budget, key_table, bitmap_index, edge_stack | The memory limit, a hash table, an index of the teams, and the search's edges |
| question, session, reply, refusal | Read a question, answer it, and word the answer or the refusal |
| main, scenarios/ | The command line, and the tests that run it, by subject |

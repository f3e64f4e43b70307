# All the Possible Project Teams

`teams` holds every allowed division of a class into project teams as a zero-suppressed decision
diagram. From that it counts the divisions, shows who can still work together and draws one fairly.
You can fix a team and ask again.

    stet build -o tmp/teams

```
$ tmp/teams examples/class.txt count 'partners Gus' 'fix Robots Ann Finn Jo' 'partners Gus' draw --seed 1
1050 divisions
Gus: Ann Bo Cy Di Eve Finn Hal Jo Kit
46 divisions
Gus: Cy Di Eve Hal Kit
Division 6 of 46
  Robots: Ann Finn Jo
  Garden: Cy Hal
  Garden: Di Kit
  Garden: Eve Gus
  Radio: Bo Ida Lev
```

## The class file

```
project Robots size 2-3 teams 1   # Exactly one team, of two or three pupils
project Garden size 1-2           # Any number of teams, or none
project Play size 10-15 teams 0   # Closed: it has no teams, and wishes for it are ignored
pupil Ann wants Robots Garden Play
pupil Bo wants Robots Garden
pupil Cy wants Robots
apart Ann Bo                      # Never in the same team
```

A name is one word, in upper or lower case alike, and has to be listed before another line uses it.

## Questions

Give each question as one argument. With none, `tmp/teams examples/class.txt` reads them from
standard input, one to a line, so you can keep asking without building the diagram again.

| Question | Answer |
|-|-|
| `count` | How many divisions remain |
| `partners [PUPIL...]` | Who can still work with each pupil, or with these |
| `teams` | The teams that are in a remaining division |
| `teams all` | Every allowed team, even one that's in no division |
| `show NUMBER` | The division with this number, from 1 up to the count |
| `draw` | One remaining division, each as likely as any other. `--seed N` makes draws repeatable |
| `fix PROJECT PUPIL...` | Keeps only the divisions that have this team, and numbers them afresh |
| `unfix PUPIL` | Releases the fixed team that this pupil is in |
| `help` | This list |

The exit code is 1 for a question that's refused, 2 for a bad class file or option or for input that
can't be read, and 3 for a class that's too complex.

## How large a class fits

A class that needs more than 1 GiB is refused before any question is answered. `--memory 4G` sets
another limit, up to 32G. What matters is how much freedom the pupils have, more than their number.
Every allowed team is listed first, so an open project that takes any 10 to 30 of 30 pupils is too
complex, however few divisions there are.

| Class | Divisions | Time | Peak memory | Needs `--memory` |
|-|-:|-:|-:|-:|
| 30 pupils with 2 wishes among 8 projects, in teams of 3-4 | 2 × 10⁹ | 0.1 s | 26 MiB | 44M |
| The same with 3 wishes, and one team to a project | 8 × 10¹⁰ | 3.0 s | 1167 MiB | 1328M |
| The same with the wishes spread evenly, and nobody kept apart | 4 × 10¹¹ | 14.6 s | 3917 MiB | 4192M |
| examples/thirty.txt: 2 wishes among 5 projects, of 1-2 teams each | 1 × 10¹³ | 5.2 s | 677 MiB | 728M |
| 24 pupils in any teams of 3 | 9 × 10¹² | 1.0 s | 300 MiB | 416M |
| 24 pupils in any teams of 4 | 5 × 10¹² | 6.1 s | 1690 MiB | 1888M |

slow/sizes.py makes these classes and prints the table. The first two have random wishes and four
pairs to keep apart, and other wishes can need several times as much memory, or as little.

There's no time limit. Most classes take a few seconds for each GiB that they use, but two kinds can
run for minutes or longer in little memory:
- A class of 100 or more, in teams of 40 or more, with a few pairs to keep apart for each pupil.
  Listing its teams means trying a great many near misses.
- A class with tens of thousands of projects. 20,000 took a second, and 100,000 half a minute.

## What's proved, checked and tested

The proofs start from the finished diagram. They show that the answers are true to it, and the
tests show that it holds the right divisions.

**Proved,** for every call that returns:
- The count is exactly how many divisions remain in the diagram, however large that is.
- `show` accepts just the numbers from 1 up to the count, and each gives the remaining division at
  that place in one list of them all. No two give the same teams, *provided that no team is listed
  twice*.
- A draw gives the division for the first random number that's below the count, and every such
  number comes from equally many strings of random bytes. So a draw is fair if those bytes are.
- After any fixing and unfixing, what remains is exactly the divisions that have every fixed team.
  A `fix` is accepted exactly when the team is allowed, none of its pupils is in a fixed team, and a
  remaining division has it. Both hold *provided that each division in the diagram places every
  pupil once*. `unfix` releases just that pupil's team.
- A refused question prints no answer, and leaves the fixed teams and the divisions as they were.
- Two pupils are partners, and a team is possible, exactly when a remaining division says so.
- The budget grants memory exactly when it fits. Teams, nodes, counts, hash slots and index words
  are paid for as they're added. Once a table hasn't fitted, no other is begun, no question is
  answered, and the exit code is 3.

**Checked at run time.** The program would stop sooner than break one of these.
- A division that's shown or drawn places each pupil exactly once, and obeys the sign-ups, the
  limits and the pairs to keep apart. That check is proved to accept just such divisions.
- Each node is checked as it's made, from which it's proved that no path decides a team twice.

**Only tested:**
- That the diagram has every allowed division and no other, and the two provisos above. It's
  compared in full with a model on classes of up to 7 pupils, and every path is checked on classes
  of up to 13. Counts, teams and partners are compared with a plain search on classes of up to 120
  (test/reference.py), and counts with formulas on up to 1,000 (test/large.py). Large teams with
  many pairs to keep apart are counted another way on classes of up to 80 (test/tight.py).
- That a class which fits is accepted, and that each question comes to an answer.
- That ordinary classes go on needing as little memory. test/memory_needs.py has a dozen, and fails
  if the limit that one needs moves by a tenth, or its peak rises by both a fifth and 24 MiB.
- That a closed project gives the same answers as striking it from the file, and needs no more
  memory, on random classes of up to 10 pupils.
- Reading the class file, finding the names in a question, and printing the answers.
- That the random bytes are even, by statistics, and that they differ between runs with no `--seed`.
- That the whole process stays within `--memory`. That covers paying for the other tables, paying
  before allocating, and whether the prices match what's really used. test/memory.py,
  test/memory_stages.py and slow/memory_random.py measure it at limits up to 1G. It relies on a
  margin for the allocator that was measured on Linux. The program needs about 1 MiB just to refuse
  a class, and questions that are given as arguments aren't counted.

## How it works

| In src/ | Job |
|-|-|
| class, class_file, rules | The class, its file, and what makes a division allowed |
| order, candidates, team_list, plan | List the allowed teams, in stages that each give a division at most one |
| frontier, headcounts, choices, search | Find the states between the stages, and merge equal ones |
| diagram, counts | Reduce those to the diagram, and count the endings below each node |
| divisions, dice | Number, filter and draw the divisions |
| endings, proofs/ | What a diagram means, and lemmas about it. These aren't compiled |
| budget, key_table, bitmap_index, edge_stack | The memory limit, a hash table, an index of the teams, and the search's edges |
| session, main | The questions and the command line |

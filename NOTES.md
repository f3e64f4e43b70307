# Notes

## Rules that must always hold
1. Every division places each pupil exactly once, and obeys all the limits: pupils only get a project
   that they signed up for, sizes and numbers of teams are in range, and a pair who must be kept apart
   never share a team.
2. Counts are exact, however large. No allowed division is missed, and none is counted twice.
3. With `best` off, what remains is exactly the divisions that have every fixed team. With it on,
   it's exactly those of them that no other of them beats. Each is as likely to be drawn as any other.
   Two pupils are shown as partners only if, and whenever, a remaining division puts them together.
4. Each remaining division has its own number. That depends only on the class file, `--wishes`, the
   fixed teams and whether `best` is on, and never on the order of the questions. It lasts from one
   version of the program to the next. The new number that `unfix PUPIL NUMBER` or `best off NUMBER`
   gives shows exactly the teams that the old one did.
5. In what a `swap` prints, the two pupils have changed places, and nobody else has moved. It's a
   remaining division, under the number that `show` takes for it, and swapping the same two there
   gives back the first. Later answers, seeded draws included, are as if it hadn't been asked.
6. A class that's too complex for the memory limit is refused, and no partial count is given.
   Whether it's refused or not, the process stays within any limit that it can start in, apart from
   what its arguments take. A class that's accepted can be asked anything, `best` included.
7. Closing a project gives the same counts, teams and partners as striking it and every wish for it
   from the file, so long as each pupil has a wish left. With `--wishes N`, every answer is as if each
   pupil's later wishes were struck, though they're still checked for errors. Beyond their bytes in
   the file, neither closed projects nor unused wishes make a class more complex.
8. No class file or question crashes the program.

## Other rules

### The class file
- A class file with no pupils, or with a pupil whose line names no project, is an error.
- A range's numbers may be up to 2^56, and have their plain meaning however large they are. A larger
  one is refused as a bad range.
- `teams 0-0` closes a project, as `teams 0` does, but `teams 0-1` doesn't. An open project takes a
  rank among a pupil's wishes even if it can't get a team.
- Any of Unicode's line breaks ends a line and its comment, in the class file and among the
  questions. An argument that has several lines is several questions.
- Each of Unicode's spaces is like a no-break space, and makes no difference at either end of a name.
  A name that has only such spaces can be listed.

### Answers
- The same pupils on another project are another team. The teams of one project have no order. A pair
  who are kept apart may be in different teams of the same project.
- A class that can't be divided has 0 divisions, as when a pupil wants only closed projects. That
  isn't an error, but `show`, `draw` and `swap` are refused.
- Totals of divisions, teams and pupils are in plain digits, with no commas.
- The best divisions are in the order that they have with `best` off. Their count leaves out any wish
  number that nobody gets, and `teams` doesn't mark anyone's wish.
- With a number, `unfix` and `best off` print what they do without one, and then one more line, even
  if the number is unchanged.
- The order of the names in a `swap` makes no difference. Two pupils who each work alone on the same
  project give the same division, even if their teams are fixed.
- A `swap` takes about as long as a few `show`s, however many divisions there are.

### Refusals
- At a terminal, the session goes on after a refused question. Anywhere else the run stops there.
- A message quotes only the first 200 bytes of a question, or of a name that's wrong.
- A question's name with the wrong words after it is refused with its right forms, such as
  `show NUMBER`. If an argument is refused for that, or as not being a question, the message adds that
  a question of several words needs quotes. Standard input gets no such hint.
- `swap`, `unfix` and `best off` refuse a bad number as `show` does, ahead of any other reason. So
  `unfix Ann Bo` is refused as a bad number.
- After that, a `swap` is refused for the first of these: an unknown or repeated name, two pupils in
  the "same team", a team that isn't allowed, a fixed team that would be broken up, and a result that
  isn't among the best. If both pupils are in fixed teams, it names the one who is listed first.
- A `fix` on a closed project is refused with a message that says so, unless a pupil's name in it is
  unknown or repeated, which is reported first.
- If a `fix` or a `swap` would give one of its pupils a wish that `--wishes` left out, the message
  names `--wishes`. If it's the rest of the class that can't be placed, the message is the usual one.
- The refusal of a class that's too complex suggests `--wishes` if some pupil has more than one wish
  in use, and another order of the projects if more than one is open. A file that's too large to read
  gets neither hint.

### Options and limits
- `--wishes` takes a whole number from 1 up, of any size, in plain digits. Anything else exits with 2.
- Toward the memory limit, the program counts as 2 MiB, and each byte of the class file as 32, so a
  limit of 2M or less refuses every class.
- Each argument takes about 400 bytes outside that limit, so give a long script of questions on
  standard input.
- A line of standard input may be 16 KiB longer than the class file. That counts up to a line feed,
  whatever other line breaks come first. A longer one ends the run, with exit code 2.
- Fixed teams and `best` last for one run. Nothing is saved.

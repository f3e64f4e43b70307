# Notes

## Rules that must always hold
1. Every division places each pupil exactly once.
2. Every division obeys all the limits: pupils only get a project that they signed up for, sizes and
   numbers of teams are in range, and a pair who must be kept apart never share a team.
3. Counts are exact, however large. No allowed division is missed, and none is counted twice.
4. Each remaining division has its own number, and is as likely to be drawn as any other.
5. With `best` off, what remains is exactly the divisions that have every fixed team. With it on,
   it's exactly those of them that no other of them beats. Two pupils are shown as partners only if,
   and whenever, a remaining division puts them together.
6. A class that's too complex for the memory limit is refused, and no partial count is given.
   Whether it's refused or not, the process stays within any limit that it can start in, apart from
   what its arguments take. A class that's accepted can be asked anything, `best` included.
   Making room for `best` raises the limit that a class needs by no more than a twentieth.
7. Closing a project gives the same counts, teams and partners as striking it and every wish for it
   from the file, so long as each pupil has a wish left.
8. What remains, and its numbering, depend only on the class file, `--wishes`, the fixed teams and
   whether `best` is on, and never on the order of the questions.
9. With `--wishes N`, every answer is as if each pupil's later wishes were struck from the file.
   Beyond their bytes they don't make a class more complex, but they're still checked for errors.
10. In what a `swap` prints, the two pupils have changed places, and nobody else has moved. It's a
    remaining division, under the number that `show` takes for it.
11. Swapping the same two in the result gives back the division that the teacher started from.
12. A `swap` is only a look. Later answers, seeded draws included, are as if it hadn't been asked.
13. Every division keeps its number from one version of the program to the next.
14. The new number that `unfix PUPIL NUMBER` or `best off NUMBER` gives shows exactly the teams that
    the old one did.
15. No class file or question crashes the program.

## Other rules
- A project may have any number of teams, or none, unless its line limits them.
- A range's numbers may be up to 2^56, and have their plain meaning however large they are. A larger
  one is refused as a bad range.
- A project whose limit is `teams 0` or `teams 0-0` is closed, and has no allowed teams. One with
  `teams 0-1` isn't. Beyond their bytes in the class file, neither a closed project nor the wishes
  for it make a class more complex.
- A `fix` on a closed project is refused with a message that says so, unless a pupil's name in it is
  unknown or repeated, which is reported first.
- A pupil who wants only closed projects leaves the class with 0 divisions. That isn't an error.
- The memory limit is 1 GiB by default, and at most 32G.
- Arguments don't count toward the memory limit. Each takes about 400 bytes, so give a long script
  of questions on standard input.
- There's no time limit. README.md says which classes can run for long.
- Toward the memory limit, the program counts as 2 MiB, and each byte of the class file as 32, so a
  limit of 2M or less refuses every class.
- A line of standard input may be 16 KiB longer than the class file. That counts up to a line feed,
  whatever other line breaks come first. A longer one ends the run, with exit code 2.
- Totals of divisions and of teams are in plain digits, with no commas.
- A message quotes only the first 200 bytes of a question, or of a name that's wrong.
- Any of Unicode's line breaks ends a line and its comment, in the class file and among the
  questions. An argument that has several lines is several questions.
- A no-break space, or another of Unicode's spaces, makes no difference at either end of a name. A
  name that has only such spaces can be listed, though one with only the six invisible marks can't.
- The same pupils on another project are another team. The teams of one project have no order.
- A pair who are kept apart may be in different teams of the same project.
- A `fix` is refused if no division has both the team and every fixed team, or if one of its pupils
  is in a fixed team already. `best` makes no difference to that. A refused question changes nothing.
- A question's name with the wrong words after it is refused with its right forms, such as
  `show NUMBER`. If an argument is refused for that, or as not being a question, the message adds that
  a question of several words needs quotes. Standard input gets no such hint.
- At a terminal, the session goes on after a refused question. Anywhere else the run stops there.
- Fixed teams and `best` last for one run. Nothing is saved.
- The best divisions are numbered from 1, in the order that they have with `best` off. `best off`
  brings the earlier numbers back.
- The projects on a pupil's line are wish 1, wish 2 and so on. A closed project takes no rank, but
  an open one does, even if it can't get a team.
- One division beats another if, at the highest wish number that they give to different numbers of
  pupils, it gives that wish to fewer. Divisions that tie are equally good.
- While `best` is on, a count is followed by how many pupils get each wish, unless it's 0. `show` and
  `draw` mark each pupil who doesn't get wish 1, and nothing else has such marks.
- `--wishes` takes a whole number from 1 up, of any size, in plain digits. Anything else exits with 2.
- A `fix` that gives one of its pupils a wish that `--wishes` left out is refused with a message that
  names `--wishes`. If it's the rest of the class that can't be placed, the message is the usual one.
- The refusal of a class that's too complex suggests `--wishes` if some pupil has more than one wish
  in use, and another order of the projects if more than one is open. A file that's too large to read
  gets neither hint.
- A class that can't be divided has 0 divisions, which isn't an error, but `show`, `draw` and
  `swap` are refused. A class file with no pupils, or with a pupil whose line names no project, is an
  error.
- A `swap` takes about as long as a few `show`s, however many divisions there are.
- The order of the names in a `swap` makes no difference. Two pupils who each work alone on the same
  project give the same division, even if their teams are fixed.
- A `swap` is refused for the first of these: a bad number, an unknown or repeated name, two pupils
  in the "same team", a team that isn't allowed, a fixed team that would be broken up, and a result
  that isn't among the best. If a pupil would get a wish that `--wishes` left out, that reason names
  `--wishes`.
- With a number, `unfix` and `best off` print what they do without one, and then one more line, even
  if the number is unchanged. A bad number is refused as it is by `show`, ahead of any other reason.
- If both pupils in a refused `swap` are in fixed teams, it names the one who is listed first.

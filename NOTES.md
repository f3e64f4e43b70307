# Notes

## Open questions
- **How many teams may a project have?** SPEC.md limits only their size. So a project may have any
  number of teams, or none, unless the class file gives it a limit such as `teams 1`.
- **What is the memory limit?** SPEC.md gives no figure. It's 1 GiB unless `--memory` sets another.

## Rules that must always hold
1. Every division places each pupil exactly once.
2. Every division obeys all the limits: pupils only get a project that they signed up for, sizes and
   numbers of teams are in range, and a pair who must be kept apart never share a team.
3. Counts are exact, however large. No allowed division is missed, and none is counted twice.
4. Each remaining division has its own number, and is as likely to be drawn as any other.
5. Fixing a team leaves exactly the divisions that have it, and two pupils are shown as partners
   only if, and whenever, one of those divisions puts them together.
6. A class that's too complex for the memory limit is refused, and no partial count is given.

## Other rules
- The same pupils on another project are another team. The teams of one project have no order.
- A pair who are kept apart may be in different teams of the same project.

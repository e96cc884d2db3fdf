# Reviews

## 2027-01-09, at 6b55c0d

### Bug: someone who signs up with an email address can't be put on a crew, or taken off one
Sign up as `sue` and as `eve@studio.com`. Both succeed, and both can log in.

| Who | Request | Right answer | What it did |
|-|-|-|-|
| | **In a production that Eve starts, after she makes Sue a supervisor** | | |
| Sue | `DELETE /crew/eve@studio.com` | 204, and Eve is out | 404 `not_found`. `GET /crew` still lists her |
| Sue | `PUT /crew/eve@studio.com` with `{"role":"artist"}` | 200 | 404 `not_found` |
| Eve | `PUT /crew/eve@studio.com` with `{"role":"supervisor","rank":9}` | 200 | 404 `not_found` |
| Sue | `PUT /shots/s10/elements/smoke` with `{"artist":"eve@studio.com"}` | 200 | 400 `not_an_artist` |
| Eve | `GET /lists/eve@studio.com` | 200, an empty list | 404 `not_found` |
| | **In a production that Sue starts** | | |
| Sue | `PUT /crew/eve@studio.com` with `{"role":"artist"}` | 200 | 404 `not_found` |

README.md says that a supervisor sets anyone's role and rank, takes them off the crew, and may give
an element to a supervisor. It puts no limit on an account's name, and an email address is a common
choice. If such names aren't wanted, it's the sign-up that should refuse them.

As it is, a founder with such a name keeps a supervisor's access for good, and can still remove the
other supervisors: Eve's `DELETE /crew/sue` gets 204. Her rank stays at 0. Anyone else with such a
name can never join a crew. `cy@home` fails in the same way, and neither `%40` nor a restart helps.
`@cy`, `a.b`, `a b`, `Zoë` and `李明` can all be added.

### Gaps for the owner to decide
None of these is a bug by the spec, but each was seen and could hurt a user.
- **A bracket can rest on a verdict that its author took back.** Ann asks for darker on version 1,
  and then for lighter. Version 2 names her first note, and Bo asks for lighter. Art's item then
  has a bracket that says version 1 needs to be darker, beside Ann's live note that it needs to be
  lighter. The bracket doesn't show that its note was overruled, and Ann can't withdraw that note
  (409 `closed`). The ticket asks for this, but Art may search between the wrong versions.
- **Work that breaks an approved look can't be recorded** (the open question in NOTES.md). Ann asks
  for darker, and Dee's approval overrules her. A version that names Ann's note gets 409 `not_live`.
  The same version without it gets 201, and /approvals still lists the look, with no warning.
- **One account can stop every production.** With 256 MB, the 2,141st note on a sequence of 500
  shots got 507, and so did a note in another production. Reads and removal from a crew still
  worked. README.md warns of this.

The owner has already decided these, and each behaves as NOTES.md says:
- After Ann posts and withdraws 100 notes on one quality of an element, even a supervisor can't post
  on it, and a sequence note that covers it is refused whole.
- If Dee overrules Ann and then withdraws, neither note is on the list, and Ann gets no second
  notice.
- A sequence note that arrives just after a version gets a bracket that ends at that version.
- A sequence note stays complete when a shot with its element joins the sequence.
- 3,000 wrong join codes were answered in under a second, with no limit.

### What was tried, and found right
All of it was through the built program.
- 3,500 random reviews (157,000 steps), compared at each step with a separate model of README.md's
  rules. They had ties, three sides, rulings, excuses, withdrawals, notes on earlier versions,
  changes of rank, restarts, and 4,200 overruled requests that were then carried out.
- Outsiders and callers without a token, cursors from other people and productions, repeats before
  and after a restart, odd text, numbers and fields, and wrong join codes.
- Versions racing each other and an approval, and a kill during writes, which lost nothing that had
  been acknowledged.
- Data saved by the builds of 69cedc8 and c05f8fb, a data folder behind a link, and a second server
  on the same folder, which is refused. A journal that was cut short is refused after a clean stop.
  After a kill, the store logs the torn end and opens what's left.
- 100 notes on each of 500 shots, 100,000 notes on one shot, an artist with 100,000 elements, and a
  version that names 1,872 overruled requests. That version was the slowest request timed, at 0.2 s.

A full disk wasn't tried.

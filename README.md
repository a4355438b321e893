# Festival Print Allowance

This HTTP service shares a photography festival's scarce printing paper among its exhibitors.

Curators record the rolls of paper, and grant each exhibitor an *allowance*, which is a length of roll.
The paper that's in nobody's allowance is the *reserve*. A photographer sends a list of prints, with the
most important first. The service arranges them in rows across the rolls, turning them where that helps,
and accepts as many as the allowance covers. It returns a cutting layout, and charges just its length.
Rows can be cancelled until they're printed, and those that the print shop spoils are reprinted from
the reserve.

SPEC.md is the owner's brief, NOTES.md has the rules that must always hold, and AGENTS.md is for whoever
changes the code.

## Running it
Build the service, and start it with a name and a password for its director:

    stet build
    DIRECTOR_NAME=director DIRECTOR_PASSWORD='a long password' tmp/main

It listens on 127.0.0.1:8080 and keeps its data in data/. The settings HOST, PORT and DATA change those,
and HOSTS lists the names that it answers to.

Then run this in another shell, which needs curl and Python. The director adds a roll and grants Awa
1,000 mm, and she orders four prints. The shop spoils her first row, and she cancels the second.

    api() { curl -s "127.0.0.1:8080$2" -H "Authorization: Bearer $1" ${3:+--json "$3"}; echo; }
    field() { python3 -c "import json, sys; print(json.load(sys.stdin)$1)"; }

    CURATOR=$(curl -s 127.0.0.1:8080/login -d 'name=director&password=a long password' | field "['token']")
    JOINED=$(curl -s 127.0.0.1:8080/join -d 'name=awa&password=another password')
    AWA=$(echo "$JOINED" | field "['token']"); AWA_ID=$(echo "$JOINED" | field "['id']")

    api $CURATOR /rolls '{"paper": "baryta", "width_mm": 610, "length_mm": 15000}'
    api $CURATOR /exhibitors/$AWA_ID/grants '{"length_mm": 1000, "note": "share"}'
    ORDER=$(api $AWA /orders '{"prints": [
      {"title": "Niger at dawn", "paper": "baryta", "width_mm": 400, "height_mm": 570, "border_mm": 20},
      {"title": "Grand Marché", "paper": "baryta", "width_mm": 600, "height_mm": 900},
      {"title": "Tailor", "paper": "baryta", "width_mm": 300, "height_mm": 300},
      {"title": "Dancer", "paper": "baryta", "width_mm": 300, "height_mm": 300}]}')
    echo "$ORDER"    # charges 740 mm for two rows, and leaves out "Grand Marché"

    api $CURATOR /rows/$(echo "$ORDER" | field "['rows'][0]['id']")/spoil '{"cause": "shop"}'
    api $AWA /exhibitors/$AWA_ID    # still has 260 mm left

    api $AWA /orders/$(echo "$ORDER" | field "['id']")/cancel '{}'
    api $AWA /exhibitors/$AWA_ID    # has 560 mm left, since the second row wasn't printed

## Using it
### Roles
The roles are photographer, printer, curator and director, and each may do what the ones before it can.
Anyone may join as a photographer, and becomes an exhibitor with their first grant. Every member can
see what's left of each roll, and so can tell how much paper an order took, though not whose it was.

A director is a curator who can also dismiss curators. Only the two settings above make one, and giving
someone that role gets 403. Anyone who's already a director stays one, even if an earlier release let
them be appointed. Starting with a new DIRECTOR_NAME adds another, and removes nobody.

### Routes
Lengths are whole millimeters, and a field with a `?` is optional.

| Route | Who | What it does |
|-|-|-|
| `POST /join`, `POST /login` | anyone | Takes `name` and `password`, and returns `id` and `token` |
| `POST /logout` | photographer | Ends the session |
| `GET /rolls` | photographer | Lists the rolls, each with `used_mm`, `printed_mm` and `left_mm` |
| `POST /orders` | an exhibitor | Takes `prints`, the most important first, each with `paper`, `width_mm`, `height_mm`, `border_mm?` and `title?` |
| `POST /previews` | an exhibitor | Shows what that order would get now, and charges nothing |
| `GET /orders/:id` | its owner, printer | Shows `charge_mm`, `rows`, `left_out`, `reprints` and `cancelled?` |
| `POST /orders/:id/cancel` | its owner, curator | Withdraws and refunds its unprinted rows, and returns the order |
| `GET /exhibitors/:id` | its owner, printer | Shows `granted_mm`, `charged_mm` and `left_mm` |
| `GET /exhibitors/:id/orders`, `…/grants` | its owner, printer | Lists them, from the oldest |
| `GET /exhibitors`, `GET /reserve` | printer | Shows the allowances, or the reserve |
| `GET /rolls/:id/rows` | printer | Lists the roll's rows, printed or not |
| `GET /rolls/:id/queue` | printer | Lists the roll's unprinted rows, from its start |
| `POST /rows/:id/print` | printer | Marks it and every earlier row on its roll as printed, and returns the newly marked `rows` |
| `POST /rows/:id/spoil` | printer | Takes `cause` (`shop` or `photographer`) and `note?`, and marks rows as printing does. The shop's are reprinted |
| `GET /awaiting-reprint` | printer | Lists the spoiled rows that there wasn't paper for |
| `POST /rows/:id/reprint` | printer | Tries one of those again |
| `POST /rolls` | curator | Takes `paper`, `width_mm` and `length_mm`, and adds the length to the reserve |
| `PUT /rolls/:id/length` | curator | Takes `length_mm`, the roll's corrected whole length |
| `PUT /rolls/:id/width` | curator | Takes `width_mm`, the roll's corrected width |
| `POST /exhibitors/:id/grants` | curator | Takes `length_mm` and `note?`, and moves it from the reserve to that member |
| `GET /members`, `PUT /members/:id/role` | curator | Lists the accounts, or takes a `role` up to `curator` |

### Orders and layouts
A row begins `start_mm` along its `roll`, and is `length_mm` long. Each of its prints begins at that
cut, `x_mm` from the left edge, and takes `across_mm` by `along_mm` with its border. A print is left
out as `over_allowance`, `out_of_paper`, `too_wide` or `unknown_paper`. If all of them are, the order
gets 409 `nothing_fits`.

A print that's `too_wide`, on an `unknown_paper` or over the allowance even on its own changes neither
the charge nor which of the others are accepted. If an allowance that's no limit buys a whole list for
some charge, then any allowance of at least that charge buys it in the same layout, on the same rolls.

### Printing
A saved row has `is_printed`, and a roll's `printed_mm` is where its last printed row ends. The
printer marks rows just before they go to the machine, and should print from that reply, since until
then a row may move or be withdrawn. Rows that were saved before there was a queue count as printed.

### Cancelling
Cancelling withdraws all of an order's unprinted rows except reprints, or gets 409 `nothing_to_cancel`.
Their ids then get 404, and their prints join `left_out` as `cancelled`, in rank order. Their length
goes back to the owner's allowance and to the rolls, where later rows close up. The order stays listed,
and its `cancelled` has `recorded_by` and `at`.

### Reprints that wait for paper
Waiting reprints have first call on paper. Adding a roll, correcting one to a greater length or width,
a negative grant and cancelling each make every waiting reprint that can then be made, of any paper
type, and are saved with those reprints or not at all. Rows are tried in the order of
`GET /awaiting-reprint`. One that still can't be made keeps waiting, and doesn't hold up those after
it. Nothing is set aside for it, so an order or a grant may take the paper that's left. The replies of
the first three have the new rows in `reprints`, in the order made, and show a roll as it is after
them. Cancelling shows only that order's.

### Correcting a roll
A roll can't be shortened to less than its `used_mm`, which counts its unprinted rows too. Trying gets
409 `already_used`.

Once a roll's width is corrected, previews, orders and reprints use the new one. The rows that it
already has stay as they are, so a width that's less than an unprinted row takes, even a reprint, gets
409 `already_used`. Printed rows are the record of what went to the machine, and needn't fit. To correct
a roll that was entered too wide:

1. Find the rows that are too wide in `GET /rolls/:id/queue`, and have the printer mark the last of them
   as printed. That marks the rows before it too, so print those that fit. Cancelling an order also
   clears its rows from the queue, but not its reprints.
2. Send the true width to `PUT /rolls/:id/width`.
3. Have the printer record each row that was too wide as spoiled by the shop. Its reprint is laid out
   for the rolls as they now are, at the reserve's cost. It waits if one of its prints fits no roll.

If a row was recorded as spoiled before the width was corrected, a copy that's just as wide is queued.
Take the same steps with that copy. The reserve then pays for both the copy and its reprint.

### Pages and retries
Lists other than the rolls come in pages: pass the last page's `next` as `from`. A page has 50 items,
unless you give a `limit` of 1 to 200.

Send an `idempotency-key` header with an order, a cancel, a print, a roll or a grant, and a retry within
a day gets the first reply and isn't done twice. If that reply was over 16 MiB, as for printing some
30,000 rows at once, the retry gets 409 `already_done`.

## Limits
The festival may have 1,000 rolls. An order may have 200 prints, and each exhibitor may place 1,000
orders, counting cancelled ones. A side may be 100 m, a border 10 m, and a roll or a grant 10 km. A title
may have 200 bytes, and a note 1,000.

A paper's name may have 80 characters (Unicode code points), counted as `GET /rolls` shows it: in lower
case, and without spaces at either end. A few letters become two there, as "ß" becomes "ss".

One change can only hold so much. With 200,000 unprinted rows on a roll, cancelling, printing and
spoiling get 413 and save nothing, though the printer can still mark the rows in parts. A cancel can also
get 413 when very many prints lie behind it, even in few rows, as with 2,000 rows of 200 prints that have
long titles.

## How good the layouts are
If an order has up to ten prints on each paper, the service searches every arrangement, so the charge
is the least that rows allow. That number drops if a paper has five or more nearly finished rolls,
which are those with less left than the prints' longer sides, end to end. A paper's accepted prints
also get the least length, however many there are and however they're ranked, if they're of one or two
sizes and its widest roll isn't nearly finished. A size counts its border, and is the same when turned.

Other lists get a good layout that may not be the shortest, and so may leave out a print that a better
one would hold. The table shows how far over the least they were on one long roll, 610 to 1,524 mm wide.
The worst excess that was measured is 8.4%.

| Lists of 11 to 200 prints | How many | Average | Worst |
|-|-|-|-|
| Three sizes | 24,000 | 0.01% | 2.8% |
| Up to seven sizes | 24,000 | 0.03% | 6.9% |
| More, up to every print a different size | 1,500 | 1.1% | 8.4% |

The last line is against a length that no layout can beat, since the least wasn't known. The excess on
nearly finished rolls wasn't measured, and may be greater.

## How long it takes
An order of 200 prints on a few rolls takes 0.1 to 0.2 s. The slowest that a search found took 0.6 s, on
rolls that were nearly finished. On a thousand such rolls it takes about 0.4 s, and a list that's made to
be slow there can take several seconds.

Bringing paper while 1,000 rows of ten prints wait takes about half a second, and up to 3 s if each has
46 prints to lay out again. It has taken 11 s when each had to be laid out again on a thousand nearly
finished rolls, and none quite fitted. Other requests may wait for it, and after 60 s it's refused and
saves nothing.

Cancelling with 1,000 rows of ten prints behind takes about 50 ms, and printing them about 0.1 s. With
100,000 rows of one print, each takes 3 or 4 s. Narrowing a roll looks at all of its unprinted rows, and
takes about 0.6 s for 200,000.

## What's proved, and what's only tested
In short, the bookkeeping is proved, and the quality of a layout is only tested.

- **It's proved** that no two saved prints overlap, that each fits its roll until it's printed, that an
  order's charge is the length of its rows, that the reserve pays for reprints, and that no paper appears
  or vanishes. It's also proved that the planner resizes no print and stays within the allowance, and that
  a photographer who asks for someone else's order is refused.
- **It's checked on every change** that the planner's rows fit their rolls, that nobody loses their place
  in the queue, and that whoever stocks, grants, prints, spoils or cancels may do so. A change that fails
  a check is refused, and the proofs of where prints lie rely on that.
- **It's only tested** that a layout is short, that the right prints are accepted, that each route joins
  its proved steps correctly, and that nothing is lost in a crash.

`stet prove --thorough` checks the proofs, and `stet test --thorough --scripts` runs the tests. The rest
of this page says exactly what each covers.

### Proved of the saved data, whichever route changes it
These hold of a new service, and every change keeps them. The first two rely on checks that refuse a
bad change, which are listed under "Checked on every change". Data that an earlier release saved isn't
checked again, and the proofs trust the library's store.

- No two prints overlap, in a row or between rows. Each lies on a roll of its own paper type, within
  the length that's recorded for it. Until it's printed, it's also within the width that's recorded.
- A roll's `used_mm` is the length of its rows. The printed ones lie before its `printed_mm`, and the
  others after it.
- A row begins unprinted. Once it's printed it stays so, and never moves or is withdrawn.
- A roll's paper type never changes.
- An order's charge is the length of its rows, not counting reprints, and no row is longer than its
  longest print.
- An allowance is charged for its owner's orders and nothing else.
- An order is cancelled at most once. Only then does its charge change or does it lose rows, and it never
  loses a reprint.
- An exhibitor's grants add up to their `granted_mm`. A grant is never changed.
- A row is owed a reprint just when the shop is blamed for it, and is reprinted at most once. A row
  that's blamed on the photographer isn't reprinted unless the shop takes the blame.
- A row that's marked `reprinted` has had each of its prints cut again, once, and no others. Nothing
  is cut to replace any other row.
- A reprint comes out of the reserve, and nobody is charged for it. If a negative grant or a cancel sets
  it off, allowances move by just that grant or that refund.
- After a change that adds, lengthens or widens a roll, leaves more of one unused, or takes back some of
  a grant, no reprint is left waiting that the printer could get by asking. It's only tested that asking
  finds the room when there is some.
- Grants and reprints never take the reserve below zero, and what's left on the rolls always equals
  the reserve plus what's left of the allowances.

The next four sections are proofs of the steps inside a route. It's only tested that the route joins
those steps, hands them the caller, the id and the values that were sent, and changes nothing else.

### Proved of placing and showing an order
- Each print goes to the planner with the rank, title, size, border and paper that were asked for.
- The layout has each print once, either placed or left out, and no others. It's never longer than
  what's left of the allowance. A reprint's layout is never longer than the reserve.
- Saving a layout cuts just its prints, and charges just its length.
- An order is shown with its saved charge and all of the rows that it was charged for, and with no
  other order's. Each print there has its saved rank, title, size, border and place. Every reprint
  is shown too, and so is every print that was left out, with its saved reason.

Nothing is proved of which prints are accepted, or of how short the layout is. A planner that wasted
paper, or left out every print, would pass these proofs.

### Proved of cancelling, apart from the reprints that it sets off
- It withdraws all of the order's unprinted rows except reprints, and no others. Of any other row, only
  the `start_mm` can change.
- The order's charge and its owner's fall by just the withdrawn length, and each roll gets back what
  was withdrawn from it. The reserve and every other order and allowance stay as they were.
- Each withdrawn print joins those that are left out, once.

That a cancel is accepted when there's something to withdraw is only tested.

### Proved of correcting a width, with the reprints that it sets off
- No row or print moves or is withdrawn, and the only new rows are reprints of those that were waiting.
- No order's charge changes, and no allowance.
- The roll has the new width. Every other roll keeps its width, and all keep their paper and length.

It's only tested that a width is accepted whenever the roll's unprinted rows fit, and that later layouts
make full use of it.

### Proved of privacy
A photographer who asks for someone else's order or their list of orders, or tries to cancel one, gets
the same refusal as from a service with no data at all. That covers `GET /orders/:id`,
`GET /exhibitors/:id/orders` and `POST /orders/:id/cancel`, and says nothing of how long a reply takes.
It's no secret how much paper an order took, since every member can see what's left of each roll.

### Checked on every change, which is refused if a check fails
- The planner's rows fit their rolls. A row is cut behind the others, and keeps its prints and its roll.
- A roll is printed from its start. Its rows lie end to end in the order that they were cut, and only
  move toward its start. So nobody loses their place in the queue.
- A roll isn't made narrower than any of its unprinted rows.
- A reprint belongs to the spoiled row's order.
- Only staff record printed and spoiled rows, and only curators stock, correct a roll's length or width,
  and grant. Only its owner or a curator cancels an order.

### Only tested
The tests check these things, and no proof covers them:

- That the charge is the least possible, and that each print is accepted if there's room for it. Lists
  of up to ten prints on a paper are compared with a separate search of every layout, on one roll or
  several, and so are lists of up to 200 prints of one or two sizes. Lists of up to six sizes are drawn
  and held to within 5% of that search. For other lists, the tests only ask that no print is left out
  while there's plainly room, counting the room that lower prints have.
- That a print that's too wide or on an unknown paper changes nothing for the others, and that an
  allowance of just a list's price buys it.
- That a lower print never pushes out a higher one, and that a row goes on the narrowest roll.
- That a reply shows no row twice, and so that the lengths in it add up to its charge.
- That an order shows each row's `status`, such as that it's waiting for a reprint.
- That a valid request is accepted, and that a reprint is made when there's paper for it.
- That waiting rows are tried in order, that the reply lists their reprints, that a grant is saved at
  the length that was sent, and that a request which brings no paper makes no waiting reprint.
- That printing or spoiling a row marks it and stops there, and that the queue lists just the unprinted
  rows. Runs of orders, prints, spoils, cancels and corrected widths are compared with a plain model.
- That a withdrawn print's reason is `cancelled`, and that `left_out` is in rank order.
- That rows saved before there was a queue count as printed, on data that such a release wrote.
- That a paper's name is accepted as `GET /rolls` shows it, and means the same paper.
- That nobody is given the role of director, and that any other role can be taken away again.
- Signing in, reading and writing JSON, paging, and the replies other than an order. This includes
  that the cause that's saved for a spoiled row is the one that the printer sent.
- The rest of privacy: that a photographer's own list has only their orders, that they can't see
  another's allowance or grants, and that no reply to them depends on the prints in another's order,
  apart from the paper that those took.
- That nothing is lost, or charged or refunded twice, through crashes, disk faults, retries and simultaneous calls.

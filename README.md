# Festival Print Allowance

An HTTP service that shares a photography festival's printing paper among its exhibitors. A
photographer sends a ranked list of prints. The service arranges them in rows across the rolls,
turning them where that helps, accepts as many as the allowance covers, and charges the length of
the cutting layout that it returns. Rows that the print shop spoils are reprinted from the reserve.

## Running it

    stet build
    DIRECTOR_NAME=director DIRECTOR_PASSWORD='a long password' tmp/main

It listens on 127.0.0.1:8080 and keeps its data in data/. HOST, PORT and DATA change those, and HOSTS
lists the names that it answers to. The two settings above make the first curator.

In another shell:

    api() { curl -s "127.0.0.1:8080$2" -H "Authorization: Bearer $1" ${3:+--json "$3"}; echo; }
    field() { python3 -c "import json, sys; print(json.load(sys.stdin)$1)"; }

    CURATOR=$(curl -s 127.0.0.1:8080/login -d 'name=director&password=a long password' | field "['token']")
    JOINED=$(curl -s 127.0.0.1:8080/join -d 'name=awa&password=another password')
    AWA=$(echo "$JOINED" | field "['token']"); AWA_ID=$(echo "$JOINED" | field "['id']")

    api $CURATOR /rolls '{"paper": "baryta", "width_mm": 610, "length_mm": 15000}'
    api $CURATOR /exhibitors/$AWA_ID/grants '{"length_mm": 1000, "note": "share"}'
    ORDER=$(api $AWA /orders '{"prints": [
      {"title": "Niger at dawn", "paper": "baryta", "width_mm": 400, "height_mm": 570, "border_mm": 20},
      {"title": "Grand Marché", "paper": "baryta", "width_mm": 600, "height_mm": 900},
      {"title": "Tailor", "paper": "baryta", "width_mm": 300, "height_mm": 300},
      {"title": "Dancer", "paper": "baryta", "width_mm": 300, "height_mm": 300}]}')
    echo "$ORDER"    # charges 740 mm for two rows, and leaves out "Grand Marché"

    api $CURATOR /rows/$(echo "$ORDER" | field "['rows'][0]['id']")/spoil '{"cause": "shop"}'
    api $AWA /exhibitors/$AWA_ID    # still has 260 mm left

## Routes
Lengths are whole millimeters. Each role may do what the ones before it can: photographer, printer,
curator, director. A field with a `?` is optional.

| Route | Who | What it does |
|-|-|-|
| `POST /join`, `POST /login` | anyone | Takes `name` and `password`, and returns `id` and `token` |
| `POST /logout` | photographer | Ends the session |
| `GET /rolls` | photographer | Lists the rolls, with what's left of each |
| `POST /orders` | an exhibitor | Takes `prints`, the most important first, each with `paper`, `width_mm`, `height_mm`, `border_mm?` and `title?` |
| `POST /previews` | an exhibitor | Shows what that order would get now, and charges nothing |
| `GET /orders/:id` | its owner, printer | Shows `charge_mm`, `rows`, `left_out` and `reprints` |
| `GET /exhibitors/:id` | its owner, printer | Shows `granted_mm`, `charged_mm` and `left_mm` |
| `GET /exhibitors/:id/orders`, `…/grants` | its owner, printer | Lists them, from the oldest |
| `GET /exhibitors`, `GET /reserve` | printer | Shows the allowances, or the reserve |
| `GET /rolls/:id/rows` | printer | The roll's cutting list |
| `POST /rows/:id/spoil` | printer | Takes `cause` (`shop` or `photographer`) and `note?`. The shop's are reprinted |
| `GET /awaiting-reprint` | printer | Lists the spoiled rows that there wasn't paper for |
| `POST /rows/:id/reprint` | printer | Tries one of those again |
| `POST /rolls` | curator | Takes `paper`, `width_mm` and `length_mm`, and adds the length to the reserve |
| `PUT /rolls/:id/length` | curator | Takes `length_mm`, the roll's corrected whole length |
| `POST /exhibitors/:id/grants` | curator | Takes `length_mm` and `note?`, and moves it from the reserve to that member |
| `GET /members`, `PUT /members/:id/role` | curator | Lists the accounts, or takes a `role` |

A row begins `start_mm` along its `roll`, and is `length_mm` long. Each of its prints begins at that
cut, `x_mm` from the left edge, and takes `across_mm` by `along_mm` with its border. A print is left
out as `over_allowance`, `out_of_paper`, `too_wide` or `unknown_paper`. If all of them are, the order
gets 409 `nothing_fits`.

Lists other than the rolls come in pages: pass `limit`, and the last page's `next` as `from`. Send an
`idempotency-key` header with an order or a grant, and a retry within a day isn't done twice.

The limits are 1,000 rolls, 200 prints in an order, 1,000 orders for each exhibitor, 100 m for a
side, 10 m for a border, and 10 km for a roll or a grant.

## How good the layouts are
If an order has up to ten prints on each paper, the service searches every arrangement, so the charge
is the least that rows allow. That number drops if a paper has five or more nearly finished rolls.
Longer lists get a good layout that may not be the shortest. The largest order takes about 20 ms, or
a few tenths of a second on a thousand nearly finished rolls.

## What's proved, and what isn't
Proved of the saved data, whichever route changes it:
- No two prints overlap, in a row or between rows. Each lies within a roll of its own paper type.
- An order's charge is the length of its rows, not counting reprints, and no row is longer than its
  longest print.
- An allowance is charged for its owner's orders and nothing else. An order is never changed.
- A reprint's length comes out of the reserve, and leaves every allowance as it was.
- Grants and reprints never take the reserve below zero, and what's left on the rolls always equals
  the reserve plus what's left of the allowances.

It's also proved that each print in a planned layout is one from the list, at its size and with its
border. The proofs trust the library's store.

Checked on every change, which is refused if a check fails:
- The planner's rows fit their rolls, and the allowance or the reserve. The proofs above rest on this
  check, and not on the planner.
- A row is reprinted at most once. Only staff record spoiled rows, and only curators stock and grant.

Only tested:
- The planner: that each print is either placed once or left out, that a lower print never pushes out
  a higher one, and that a reprint has the spoiled row's prints. Lists of up to five are compared with
  trying every layout.
- Reading requests and writing replies, and that photographers can't see each other's records.
- That nothing is lost or charged twice through crashes, disk faults, retries and simultaneous calls.

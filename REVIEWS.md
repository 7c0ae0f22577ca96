# Reviews

## 2027-01-08, at f88010b

No wrong figure, lost data or way past a role was found. There are two lesser bugs.

### What was tried

All of it was on the built server.

- 1,000 random groups, against a model written for this review. Every field of 1,873 trials and 373
  sweeps agreed, as did 4,019 refusals. They had affiliates, ties, divided and submitted demand, and
  the largest packs, prices and demands.
- Odd numbers, names, ids and cursors, repeated and unknown fields, and the ticket's cases 1, 3 and
  5.
- A stranger, each role, a replaced admin, and a buyer removed during their trial.
- One idempotency key from three requests at once, and from two people. Twelve large trials and
  sweeps at once, and 1,020 trials racing for a person's 1,000.
- Eight kills during writes, a second server on the same data, data behind a link, and data written
  by 06e7fcf. Each file of the store was cut short, changed and removed: the server either had every
  trial or refused to start.
- 200 hospitals with 5,000 uneven demands each, under two huge contracts and under 2,000 small ones.

### Bugs

**1. A sweep within all of the limits can get 503 after 30 seconds, on an idle server.**

Input, which takes a group near every limit at once. Ids of products, items and contracts are 64
bytes, and names are 200.

- There are 200 hospitals with two-letter ids, one category, and 19,000 items. Acme has a product of
  each, and Bolt of the first 1,000, priced on one contract. Packs have 50 to 100 usable units.
- Each hospital needs 1 to 100,000 of Acme's first 750 products, and of 4,250 others drawn at
  random.
- Acme has 1,900 contracts, each with 10 products, 10 tiers, and 10 rebates on its first product.
  Each rebate, and each tier but the first, has 10 conditions. Nine are volumes of 1 unit, seven of
  them on two products and two on one, *drawn at random from all 19,000*. The tenth is a share of
  100%, except on the last eight rebates, where it's a volume that's never met. That's about 992,000
  lines.
- Sweep the first 750 products to Bolt, at all 200 hospitals.

Right answer: the sweep, since the trial with that body is answered, in 5 seconds, and README.md
says that a sweep at the limits takes about 15. Failing that, `too_large`.

What it did: sent alone, it got 503 `unavailable` after 30.1 seconds in five runs of six, and was
answered in 27 in the other. Sent two or four at once, all got 503. The reply doesn't say that a
smaller sweep would work. This depends on the machine, but on the same one, slow/largest_sweep.py's
sweep took 14 seconds.

**2. An ordinary restart warns that the admin doesn't work, and says to add another.**

Input: start the server with README.md's command, stop it, and run the same command again.

Right answer: no such warning, since ada is still the admin, and can sign in and add people.

What it did: it logged `WARNING: no working admin has the admin's name. A member has it or once had
it, so it isn't added again. To add an admin, give a new name`. Whoever follows that gets a second
admin, who outranks the first.

### For the owner to decide

Each is what the program is documented to do, but could mislead a buyer. They start from README.md's
example.

1. **Should a sweep warn of the demand that any step is missing?** It warns only for step 100, as
   its ticket asked, so its advice can rest on missing demand with no warning. Put the syringe and
   Loyalty on a contract of their own, drop Bulk, and enter no syringes. North needs 700,000 Acme
   gloves, South 190,000, and a new East 190,000 of Bolt's. Fix South's switch to Bolt at 100, and
   sweep East's to Acme. `cheapest_percent` is 0, saving 5000.00, and `missing_demand` is empty,
   though the trial at 0 warns of syringes. Once 400,000 syringes are entered, that step *costs*
   3000.00. `first_lost` does name Loyalty.
2. **Is a percent below `safe_percent` meant to be safe?** Only whole ones are. Add an Acme glove in
   packs of 250 at 20.00, and have Bulk count both of Acme's gloves, from 701,100 units. South needs
   1,050 gloves, and sweeps to the new one. `safe_percent` is 100, but a trial at 71.5 loses Bulk
   and costs 6991.00.
3. **Who gets a rebate on products that only affiliates buy?** This is NOTES.md's open question.
   With South an affiliate, North needing no syringes and a new member East needing nothing, East is
   shown losing 1500.00. If North needs one syringe, East loses nothing, and North had all 3001.00.
   If every hospital is an affiliate, the net change is 2106.00 and not 10106.00, and nothing says
   why.
4. **Should renaming an affiliate make it a member?** `PUT` with just a new `name` does, as the
   ticket says, and later trials then credit it with rebates.
5. **Should a 0 for one product answer for its whole item?** Replace North's syringes with a 0 for a
   Bolt syringe. The net change falls to 5106.00, with no warning.
6. **Should a margin allow for a rival's packs?** If North needs 800,000 gloves and South 200,000,
   Loyalty's margin is 200,000. Moving just those loses it, and costs 4742.00.
7. **Should losing a tier that isn't in force end `safe_percent`?** Drop Loyalty, and add a last
   tier that's earned by syringes, with gloves at 8.00. `safe_percent` is still 66, for Bulk, though
   no price changes at any step.

## 2027-01-08, at c5431e0

No new bug was found. The code hasn't changed since the review above, so its two bugs are still
open. The second was seen again, and the first wasn't rerun.

### What was tried

All of it was on the built server, and chosen for being left out above.

- Data that keeps changing: 90,000 random edits and removals of the catalog and demand, with 180
  restarts, against a new model. Every status agreed, and so did the lists and saved trials after
  each restart. For 2,130 trials and their sweeps along the way, so did the net change, the losses,
  the affected contracts and `missing_demand`.
- A disk with no room, imitated by a limit on file size, and not a real one. Writes got 507 and saved
  nothing, and worked again once it was lifted. Signing in got 507 too, when nothing could be saved.
- Restoring a plain copy of the data. One made while stopped had every trial. Of 12 made during
  writes, 10 had every trial saved before the copy, and 2 refused to start. `stet deploy backup`
  wasn't tried, and README.md says nothing of backups.
- 400 trials of 9 MB each in 1 GiB of memory, read back before and after a kill, and then 390 removed.
- Trials near every limit at once, with 1,977,011 lines and a 58 MB reply. They took 5 seconds.
- Contracts that the switch doesn't affect, 1,996 of nearly 1 MiB each. README.md's trial then took
  13 seconds and its sweep 21, and the server held 14 GiB.
- Too little memory for eight trials, or eight large replies, at once. Some got 500 or 503, and the
  server carried on.
- A stop, a kill or a hang-up during a trial, and then a retry. Each was saved once. Signing out
  during one saved nothing.
- Odd names and passwords, 1,200 people, changing a password, and an admin's name reused by a buyer.
- Odd encodings, paths and keys, misplaced fields in a contract, and README.md's commands as written.

### For the owner to decide

These follow the seven above. None breaks a documented rule. The first four start from README.md's
example, where the net change is 10106.00.

8. **Should one buyer's edit silently undo another's?** Two buyers read North's demand. One stores
   it with 500,000 syringes, and the other then stores it with 700,100 gloves. Both get 200, but the
   syringes are back at 250,000, so the trial gives 10107.00 and not 15107.00, with no warning. A
   `PUT` always replaces the whole row, and `If-Match` is ignored.
9. **Should a trial warn of a share of an empty category?** Add a category `exam-gloves`, and move
   the glove to it. That's accepted, though removing `gloves` gets 409 for being in use. Loyalty is
   then `unmet` and isn't in `lost`, the net change is 2106.00, and `missing_demand` is empty.
10. **Should a rebate that's entered twice be refused?** List Loyalty twice, and the net change is
    18106.00. `lost` has two entries that are just alike.
11. **Can a rebate be a step that replaces a lower one?** Suppose Acme pays 4% from a share of 60%,
    *or* 8% from 80%. Entered as written, they add up to 12%, and the net change is 10106.00 and not
    6106.00. The higher step has to be entered as the difference, which README.md doesn't say.
12. **Is 1 MiB enough to switch a whole supplier?** Each switch lists its hospitals. With 200 of
    them, and ids of 12 bytes, about 340 products fit, and 500 get 413. Several smaller trials
    needn't add up to the whole one, since they share thresholds.
13. **Should a forgotten password cost a buyer their own trials?** Remove them and add them again,
    as NOTES.md says. Their trials still have their name, but removing one gets 403
    `not_your_trial`.

## Since these reviews

The ticket on five faults mended both bugs, and answered questions 1, 9 and 10 with a yes. The owner
settled the other questions as the program stands.

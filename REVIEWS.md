# Reviews

## 2027-01-07, at a922d81
**I found no bug.** I tried these, from a program that adds the package:
- 360,000 drawn runs against exact integers in Python: every operation and rounding, declared and derived types, chains, batches of batches, and single values on both sides. Many rows were worked back from a tie or from the end of a range. With them went tallies, refused batches and columns, and odd text to read and write. All agreed on one to four cores, with and without AVX-512, and in a development build. So did columns of up to a million rows in the first two builds, and 9,000 runs each in JavaScript and Wasm.
- Every pair of types with every operation and result scale, which is 118 million plans, on 17 awkward rows. Also every conversion, and a total and an average between every pair of types. None panicked or hung. I didn't compare these answers.
- Time, from 100,000 to ten million rows: every row listed, batches of one row, a new group for each row, picking every row, and text of 20 million digits. It grew about in step with the rows. A run with a single value needed about 9 MB at most beside its column and results, up to 40 million rows.
- 32 tasks sharing a plan and its columns, which all got the same results.
- Running into an operand's own memory, changing a slice after its check, and building or editing a column, a single value or results by hand. The compiler refuses each.

### For the owner to decide
These follow README.md or NOTES.md, so they aren't bugs, but each could hurt a user.
1. **Should README.md warn that a long type's total loses its cents?** Total the `decimal(38, 2)` amounts 19.99 and 0.50, with a limit of 1,000. That's the `decimal(38, 0)` value 20, and nothing is listed. Pick it and work out shares, as README.md does, and they're 0.9995 and 0.0250, which add up to 1.0245. You've ruled that a derived scale has no floor, and `into` avoids this, but the section on totals doesn't mention it.
2. **Should `rows(start, end)` fail instead of panicking?** `rows(2, 4)` of three rows stops the program, as a slice would. So a loop over batches of 4,096 has to shorten the last one. A missing position or group is a failure that the caller can catch.
3. **Should picking a row with no result be refused?** This is NOTES.md's open question. Total [9999.99, 0.01] into `decimal(6, 2)`, pick it and divide by it. Every share is 0 and is listed as overflowed. That's safe if the lists are read, but they blame each line when only the total overflowed.
4. **Should a single value of the wrong type be named as one?** With a right column and a wrong single value, the message is "the plan is for a decimal(6, 2), but the column is a decimal(5, 4)". That points at the operand that was fine.

## 2027-01-07, at e0146ee
**I found no bug.** I looked where the review above didn't, again from programs that add the package:
- The answers of the 118 million plans: every pair of types, operation and result scale, with a drawn precision and rounding, on four drawn rows that were repeated to reach the shortcuts. All agreed with tests/model.stet, and so did about 4 million in a release and a million in a `--min` build. For 1.2 million of them, the width and the overflow check matched a rule that I worked out in Python.
- The assumption about floats, from a C host that changes the rounding mode, flushes tiny floats to zero or traps on float errors. That host also called from 16 threads with small stacks, and after a fork. No value changed.
- Runs in a canceled task, and runs stopped by a limit on CPU time or memory, with `STET_CORES` at 1, 4 and 64. Every run that finished had the same results, as did the runs after a stop.
- Totals and averages of 9 billion rows of 38 nines, half of them negative, at the largest limit. Also a copied tally, group numbers and positions at the ends of Int, exponents beyond 64 bits, and writing and reading back values of every type.
- The ticket's promises of speed. Over 300 drawn plans on two million rows, a single value took about as long as a column of copies, and at worst 1.3 times as long. bench/report.stet and bench/chain.stet take about as long as before the ticket. With eight programs sharing four cores, results were the same, though batches took 1.7 times as long as with `STET_CORES=1`.
- README.md's three programs print what it says. slow/importer.sh passes, and so does `stet release`, of the package and of an importer.

### For the owner to decide
The four questions above are still open, and this is a fifth.

5. **Should README.md's report by group use `pick`?** It asks `totals.overflowed.has(customer) or totals.divided_by_zero.has(customer)` for each customer, which walks both lists each time. I copied that loop for the averages of a million customers, half of whom had no lines. It took 108 seconds, where `totals.pick(customer).value()` took 0.035. The package isn't slow and the answers are right, but users will copy the example.

The owner has since settled all five. README.md now warns of the first two, the third stays as built, and the last two are mended.

// Once my table has ten rows, amounts further down don't turn its header into data.

import /guesser { guess }
import ./summaries { questions, roles, schema }
import ./writer { numbered }

const rates = "Item,25%,50%\n"

test "a header of percentages stays, however many rows of them follow its ten" {
  table = guess(rates + numbered("AN,N.5,N.7", 1, 10) + numbered("BN,N%,N%", 1, 41))
  expect schema(table) == "Item:text 25%:integer% 50%:integer%"
  expect table.rows.size == 51 and questions(table) == "header"
  expect table.misfits.size == 20 and table.misfits.all(misfit => misfit.row < 10)
}

test "it stays above a gap and as many percentages" {
  table = guess(rates + numbered("AN,N.5,N.7", 1, 10) + "\n" + numbered("BN,N%,N%", 1, 10))
  expect roles(table) == "h" + "d".repeat(10) + "b" + "d".repeat(10)
}

test "a first row of amounts stays data, if the ten below it leave it so" {
  table = guess(
    each(
      numbered("AN,N%,N%", 1, 7) + numbered("BN,N,N", 1, 4) + numbered("CN,N%,N%", 1, 41),
      "Ann,$5\n" + numbered("AN,", 1, 10) + numbered("BN,$N", 1, 41),
    )
  )

  expect roles(table) == "d".repeat(52) and questions(table) == ""
}

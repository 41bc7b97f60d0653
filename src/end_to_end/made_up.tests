// The books and dances that the program makes up.
import server/scenarios { CommandResult, run_command }
import ../book
import ../choreographer
import ../dancer { Dancer }
import ../main { classics, with_tool }
import ../mat

test "book prints a book that can be read back" with scenarios {
  with_tool(() => {
    expect book.parse(run_command("book --moves 5 --seed 9").stdout)
      == choreographer.invent_book(5, 9)
  })
}

test "dance prints as many steps as were asked for" with scenarios {
  steps = each(0, 1, 80, 161)
  with_tool(() => {
    printed = run_command("dance book --steps {steps} --style drill --dancer 2 --seed 3").stdout
    var expected = Dancer.new(book.parse(classics), :drill, 2, 3)
    expect mat.decode(printed) == List.filled_by(steps, _ => expected.next_step())
  })
}

test "the same options always give the same book and the same dance" with scenarios {
  moves = """
    Polite Gecko Glide: wqdedsq
    Bashful Sloth Dip: ddswqdedsqqss
    Funky Newt Scoot: qqwdsde

    """

  steps = """
    edqsqededqaeedwqedaqededsasqqsqedaqedaaaqqesedaaqedawddqedadsqqqwqedaqedaswsqqww
    qqwqqdqeda

    """

  with_tool(() => {
    expect run_command("book --moves 3 --seed 9") == CommandResult { stdout: moves }
    expect run_command("dance book --steps 90 --style drill --seed 3")
      == CommandResult { stdout: steps }
  })
}

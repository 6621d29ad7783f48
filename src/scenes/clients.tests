// The command line and the socket.
import json
import net
import tasks
import server/scenarios { run_command }
import ../protocol { Reply, Request }
import ./february { deliver, with_three_reports }
import ./january { after_first_run }
import ./machine { output, refusal, send_raw, show }

with scenarios

test "a wrong command line exits with 2" {
  with_three_reports(_ => {
    arguments = each("cash 2027-02-30 1", "cash 2027-02-01 -1", "cash 2027-02-01")
    expect run_command("bank announce {arguments}").exit_code == 2
  })
}

test "a bad request is refused, and changes nothing" {
  with_three_reports(_ => {
    request = `{"command":"announce","feed":"cash","date":"2027-02-01","revision":1}`
    expect send_raw(request).contains("has to end with a newline")
    expect send_raw("hello\n").contains("isn't valid")
    expect send_raw(request.replace(":1", ":-1") + "\n").contains("can't be negative")
    expect send_raw(" ".repeat(70_000)).contains("too long")
    expect send_raw("{request}\n") == `{"done":"recorded cash 2027-02-01 revision 1\n"}` + "\n"
  })
}

test "only the first request on a connection is carried out" {
  after_first_run(() => {
    request = `{"command":"announce","feed":"cash","date":"2027-01-05","revision":1}` + "\n"
    expect send_raw(request + request.replace("01-05", "01-06"))
      == `{"done":"recorded cash 2027-01-05 revision 1\n"}` + "\n"
    expect show("liquidity 2027-01-06")
      .starts_with("liquidity 2027-01-06: waiting\n  lacks cash: 2027-01-06\n")
  })
}

test "a name that no feed or report could have is refused" {
  with_three_reports(_ => {
    expect refusal("announce 'a b' 2027-02-01 1") == "no report uses the feed a b"
    expect refusal("show ../x 2027-02") == "there's no report named ../x"
  })
}

test "a line break in a name is escaped in a refusal, apart from prune's, which is a list" {
  with_three_reports(_ => {
    expect refusal("status 'a\nb\n'") == `there's no report named a\x0ab\x0a`
    expect refusal("prune 'a\nb\n' 2027-02-01") == "there's no report named a\nperiods: b"
  })
}

test "any request gets a reply, and leaves the daemon serving" (request: Request) {
  with_three_reports(_ => {
    expect json.try_decode<Reply>(send_raw("{json.encode(request)}\n")) is not none
    expect output("status --since 2027-04-01") == "nothing is unfinished"
  })
}

test "a client that says nothing holds nobody up, and is dropped in the end" {
  with_three_reports(_ => {
    (ending, _) = tasks.all(
      () => scenarios.main_host().run_function(() => {
        connection = net.connect_at("bank/socket") catch _ { return "no connection" }
        if (connection.next() catch _ { none }) is none { "dropped" } else { "answered" }
      }),
      () => {
        began = Clock.monotonic()
        deliver("cash", [25])
        expect Clock.monotonic() - began < 1s
      },
    )

    expect ending == "dropped"
  })
}

test "after SIGTERM the daemon exits, and its clients get no answer" {
  with_three_reports(process => {
    process.signal(:term)
    expect process.wait_for_exit(1s) == 0
    expect run_command("bank announce cash 2027-02-01 1").exit_code == 3
  })
}

// What find and delays print.
import server/scenarios { run_command, start_command, wait }
import ../main {
  fill_store, found, ids_in, nine, no_match, output_of, roomy, send, span_line, summary, tight,
  with_store,
}

test "bookings are found without their ids, and their delays are added up" with scenarios {
  customer = `{"customer":"c7"}`
  reply = `{"status":504,"retry":true,"fee":1.50,"card":null}`
  early = [
    span_line("b1", "r", none, "web POST /bookings", nine + 1s, 1200ms, attributes: customer),
    span_line("b1", "a", "r", "bank authorize", nine + 1100ms, 1s, "timed out", reply),
    span_line("b2", "r", none, "web POST /bookings", nine + 3s, 700ms),
    span_line("b2", "a", "r", "seats hold", nine + 3s, 200ms, error: "lock timed out"),
    span_line("b2", "b", "r", "seats hold", nine + 3200ms, 200ms),
    span_line("b2", "c", "r", "bank authorize", nine + 3400ms, 200ms, attributes: `{"status":200}`),
    span_line("b2", "d", "r", "cache get", nine + 3410ms, 5ms),
    span_line("b3", "r", none, "web POST /bookings", nine + 2_000_999us, 500ms),
    span_line("s1", "r", none, "web GET /flights", nine + 4s, 3s),
  ]
  late_reply = `{"status":"504"}`
  late = [
    span_line("b3", "a", "r", "bank authorize", nine + 2050ms, 400ms, "read timed out", late_reply),
    span_line("w1", "r", none, "bank authorize", nine + 58s, 900ms, error: "timed out"),
  ]

  with_store(roomy, () => {
    expect output_of("ingest --now 2024-05-01T09:00:10Z", early.join("")) == summary(9)
    expect output_of("ingest --now 2024-05-01T09:01:00Z", late.join(""))
      == summary(1, late_kept: 1, kept_failed: 2, kept_ordinary: 2)

    b1 = "2024-05-01T09:00:01.000Z  failed    b1   1200.000 ms    2 spans  web: POST /bookings\n"
    b2 = "2024-05-01T09:00:03.000Z  failed    b2    700.000 ms    5 spans  web: POST /bookings\n"
    b3 = "2024-05-01T09:00:02.000Z  ordinary  b3    500.000 ms    2 spans  web: POST /bookings\n"
    expect output_of("find --service bank --error 'timed out'") == b3 + b1
    window = "--since 2024-05-01T09:00:01Z --until 2024-05-01T09:00:04Z"
    expect output_of("find {window} --longest -n 2") == b1 + b2
    expect output_of("delays --name 'POST /bookings'") == """
      3 traces, 2400.000 ms in all

        delay ms      share     traces  call
        1600.000      66.7%          3  bank: authorize
         400.000      16.7%          1  seats: hold
         400.000      16.7%          3  web: POST /bookings

      """

    attributes = "--attr status=504 --attr retry=true --attr fee=1.50"
    expect output_of("delays {attributes} --span-min 1s") == """
      1 trace, 1200.000 ms in all

        delay ms      share     traces  call
        1000.000      83.3%          1  bank: authorize
         200.000      16.7%          1  web: POST /bookings

      """

    expect run_command("db find --attr customer=c7 --attr status=504") == no_match
  })
}

test "find orders the whole store by microseconds, and ties go in list's order" with scenarios {
  with_store(roomy, () => {
    send(1, [span_line("a", "r", none, "web book", nine + 44s + 1999us, 5us)])
    send(60, [span_line("b", "r", none, "web book", nine + 44s + 1998us, 6us)])
    send(120, [span_line("c", "r", none, "web book", nine + 44s + 1998us, 5us, error: "no")])
    send(130, [])
    expect ids_in(output_of("list")) == "c b a"
    expect found("") == "a c b" and found("-n 2") == "a c"
    expect found("--longest") == "b c a" and found("--longest -n 2") == "b c"
    expect found("--longest --kind ordinary -n 2") == "b a"
    expect output_of("find -n 1")
      == "2024-05-01T09:00:44.001Z  ordinary  a      0.005 ms    1 span   web: book\n"
  })
}

test "find gives 20 traces unless it's asked for more" with scenarios {
  with_store(roomy, () => {
    send(1, List.filled_by(21, number => span_line("t{number}", "book")))
    send(60, [])
    expect found("") == ids_in(output_of("list -n 20"))
    expect found("-n {Int.max_value()}") == ids_in(output_of("list -n 21"))
  })
}

test "a late span can make a trace match, and a late root changes its request" with scenarios {
  with_store(roomy, () => {
    send(1, [span_line("t", "a", "r", "bank pay", nine + 45s, 9ms, error: "no")])
    send(60, [])
    by_first_span = "--since 2024-05-01T09:00:45Z --request-min 9ms"
    expect found(by_first_span) == "t" and run_command("db find --service mail") == no_match

    send(70, [span_line("t", "b", "r", "mail send", nine + 46s, 1ms)])
    send(120, [])
    send(130, [span_line("t", "r", none, "web book", nine + 44s, 2ms)])
    if each(false, true) { send(180, []) }
    expect run_command("db find {by_first_span}") == no_match
    for service in ["bank", "mail", "web"] {
      expect output_of("find --service {service} --until 2024-05-01T09:00:45Z")
        == "2024-05-01T09:00:44.000Z  failed    t      2.000 ms    3 spans  web: book\n"
    }
  })
}

test "find judges traces that share an id apart" with scenarios {
  with_store(roomy, () => {
    send(1, [span_line("t", "book", error: "declined")])
    send(20, [])
    send(321, [span_line("t", "mail")])
    send(360, [])
    expect found("") == "t t" and found("--name book") == "t" and found("--name mail") == "t"
    expect run_command("db find --kind failed --name mail") == no_match
  })
}

test "waiting and dropped traces never match" with scenarios {
  with_store(tight, () => {
    expect run_command("db find") == no_match and run_command("db delays") == no_match
    fill_store()
    expect found("--name book") == "kept"
    expect output_of("delays --name book").starts_with("1 trace, 2.000 ms in all")
  })
}

test "find and delays answer beside a running ingest" with scenarios {
  with_store(tight, () => {
    process = start_command("db ingest")
    process.type_text(span_line("t", "book", error: "declined"))
    wait(11s)
    expect found("") == "t" and run_command("db delays --name mail") == no_match
    process.type_text(span_line("t", "mail", "book"))
    wait(each(1s, 1m))
    expect found("--name mail") == "t" and output_of("delays").ends_with("1  web: mail\n")

    process.close_input()
    expect process.wait_for_exit(1s) == 0
  })
}

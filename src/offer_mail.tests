import calls { Edit, Seen }
import server/scenarios { Checkpoint, checkpoint, kill, set_peer, start, wait }
import ../share/money { Usd }
import ./chores
import ./decisions
import ./helpers {
  accept_as, book, call_off_as, cancel_as, change_evening, chore, evening, friday, friday_number,
  fridays, joined, listed_chore, move_as, newest, offer, only_mail_to, open_hall, open_season,
  pay_as, saturday,
}
import ./main { play }

with scenarios

test "an acceptance is mailed to the winner, the loser and the rival who has to revise" {
  play(() => {
    admin = open_hall()
    id = offer(joined("ann"), [friday], "Scouts", ["Porch", "Ramp"])
    _ = offer(joined("bo"), [friday], "Choir", ["Porch"])
    _ = offer(joined("cy"), [saturday], "Quilters", ["Porch", "Ramp"])
    _ = offer(joined("di"), [saturday], "Dancers", ["Gutters"])
    since = checkpoint()
    accept_as(admin, id)
    expect only_mail_to("ann", since).lines()[..3]
      == ["Offer accepted.", "", "https://app.example/offers/{id}"]
    expect only_mail_to("bo", since).contains("The evening went to another group.")
    expect only_mail_to("cy", since).contains("“Ramp” has gone to another offer.")
    expect since.outgoing_calls("MAIL di@example.com").is_empty()
  })
}

test "a renter is mailed if the committee changes what their offer rests on" {
  change = each("price", "credit", "removal")
  play(() => {
    admin = open_hall()
    _ = offer(joined("ann"), [friday], "Scouts", ["Ramp"])
    (ramp, since) = (listed_chore("Ramp"), checkpoint())
    match change {
      "price" => change_evening(admin, friday, evening(9))
      "credit" =>
        _ = admin.send(Server.chores.update(ramp.id, Edit.of(ramp.chore, chore("Ramp", 9))))
      else => admin.send(Server.chores.remove(ramp.id, Seen.of(ramp.chore)))
    }

    expect only_mail_to("ann", since).contains("Please revise your offer")
  })
}

test "a decision on several evenings is one mail, with all the dates" {
  decision = each(
    "Offer accepted.",
    "Offer declined.",
    "Offer declined. None of its evenings is still open.",
    "Booking canceled.",
  )
  play(() => {
    (admin, ann) = (open_season(), joined("ann"))
    id = offer(ann, fridays(1, 2), "Scouts", [])
    rival = offer(joined("bo"), fridays(1, 3), "Choir", [])
    if decision == "Booking canceled." { accept_as(admin, id) }
    wait(20s)
    since = checkpoint()
    match decision {
      "Offer accepted." => accept_as(admin, id)
      "Offer declined." => admin.send(Server.decisions.decline(Seen.of(newest(ann)), ""))
      "Booking canceled." => cancel_as(admin, id)
      else => accept_as(admin, rival)
    }

    expect only_mail_to("ann", since).lines()[..5] == [
      decision,
      "That covers these evenings:",
      "- Friday, March 5, 2027",
      "- Friday, March 12, 2027",
      "",
    ]
  })
}

test "a mail's subject has the evenings that the booking has by then" {
  play(() => {
    admin = open_season()
    id = offer(joined("ann"), fridays(1, 2), "Choir", [])
    since = checkpoint()
    accept_as(admin, id)
    wait(20s)
    move_as(admin, id, 1, 3)
    wait(20s)
    call_off_as(admin, id, friday_number(2))
    wait(20s)
    expect since.outgoing_calls("MAIL ann@example.com").map(it => it.header("subject")) == [
      "Your offer for 2 evenings from Friday, March 5",
      "Your offer for 2 evenings from Friday, March 12",
      "Your offer for Friday, March 19",
    ]
  })
}

// The lines above the link, in each mail that has reached them.
fn news_for(name: Str, since: Checkpoint) -> List<List<Text>> {
  sent = since.outgoing_calls("MAIL {name}@example.com")
  sent.map(it => it.body.cut_text("\n\n").0.lines().map(line => Text(line)))
}

test "a cancellation is mailed after its acceptance, even if the relay was down" {
  play(() => {
    admin = open_hall()
    id = offer(joined("ann"), [friday], "Scouts", [])
    since = checkpoint()
    set_peer("smtp", :down)
    accept_as(admin, id)
    wait(3s)
    cancel_as(admin, id)
    wait(2s)
    set_peer("smtp", :ok)
    wait(30m)
    expect news_for("ann", since) == [["Offer accepted.", "Booking canceled."]]
  })
}

type Trouble = relay_down | relay_slow | relay_back | restart
type Troubles = List<(Trouble, u8)> where it.size <= 6

test "whatever goes wrong, all of an offer's news is mailed, and in order" (troubles: Troubles) {
  set_time_limit(5m)
  play(() => {
    (admin, _, id) = book(open_hall(), [friday], "Scouts", [])
    wait(20s)
    since = checkpoint()
    for i, (trouble, seconds) in troubles {
      match trouble {
        :relay_down => set_peer("smtp", :down, optional: true)
        :relay_slow => set_peer("smtp", :slow(5s), optional: true)
        :relay_back => set_peer("smtp", :ok)
        :restart => {
          kill()
          start([])
        }
      }

      pay_as(admin, id, Usd.units(100 * (i + 1)))
      wait(1s * Int(seconds))
    }

    set_peer("smtp", :ok)
    wait(30m)

    // News that was on its way may come again, but no mail ends on older news than the last did.
    letters = news_for("ann", since)
    endings = letters.map(lines => copy lines[lines.size - 1])
    expect endings == endings.sorted() and letters.all(lines => lines == lines.sorted())
    expect Set.of(letters.flat_map(lines => copy lines))
      == Set.of(List.filled_by(troubles.size, i => Text("${i + 1} paid.")))
  })
}

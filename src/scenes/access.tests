// Nobody reaches a desk without its token, and no desk affects another.
import server/scenarios { write_bytes }
import /src/canvas { messages_in }
import /src/geometry { Rect }
import /src/main {
  home_token, office_token, other_home_token, other_office_token, send, targets_of, with_server,
}
import /src/wire { Message }
import /test/samples { numbered_clicks }

with scenarios

table Owner | office_token: Str  | home_token: Str {
  ann       | office_token       | home_token
  bob       | other_office_token | other_home_token
}

type Act = new_office | new_home | new_screen | draw | click | confirm | grant | misbehave
data Move { owner: Owner, act: Act, color: u8 }
type Moves = List<Move> where it.size <= 12

// One desk's two ends, and all that they've been sent.
type Ends {
  owner: Owner,
  world: Text,
  offices: Size = 0,
  homes: Size = 0,
  clicks: Size = 0,
  heard: List<List<Message>> = [],
}

fn Ends.office(self) -> Text { "{@world}: {@owner.name}'s office {@offices}" }

fn Ends.home(self) -> Text { "{@world}: {@owner.name}'s home {@homes}" }

fn Ends.say(edit self, connection: Str, messages: [Message]) {
  @heard.push(send(connection, messages))
}

// If `is_meddling`, a connection goes on talking once it has been replaced.
fn Ends.play(edit self, act: Act, color: u8, is_meddling: Bool) {
  fill = Message.draw(:fill(Rect(0, 0, 1 + color % 9, 9), color))
  click = numbered_clicks(@clicks + 1, @clicks + 1)
  (office, home) = (@office(), @home())
  match act {
    :new_office => {
      @offices += 1
      @say(@office(), [:workstation(0, @owner.office_token), :screen(9, 9)])
      if is_meddling {
        expect send(office, [fill]).last() == Message.goodbye(:replaced)
      }
    }
    :new_home => {
      @homes += 1
      @say(@home(), [:viewer(@owner.home_token), :credit(30)])
      if is_meddling {
        expect send(home, click).last() == Message.goodbye(:replaced)
      }
    }
    :new_screen => @say(office, [:screen(9, 9 + Int(color))])
    :draw => @say(office, [fill])
    :click => {
      @clicks += 1
      @say(home, click)
    }
    :confirm => @say(office, [:handled(@clicks)])
    :grant => @say(home, [:credit(color)])
    :misbehave => {
      @say(home, [fill])
      @play(:new_home, color, false)
    }
  }
}

// Returns all that Ann's two ends are sent.
fn heard_by_ann(world: Str, moves: [Move], is_meddling: Bool) -> List<List<Message>> {
  var desks = Owner.all.map(owner => Ends { owner, world })
  for edit ends in desks {
    if ends.owner is :ann or is_meddling {
      for act in [Act.new_office, :new_home, :draw, :click] {
        ends.play(act, 7 + u8(Int(ends.owner)), false)
      }
    }
  }

  for move in moves {
    desks[Int(move.owner)].play(move.act, move.color, is_meddling)
  }

  edit ann = desks[Int(Owner.ann)]
  ann.say(ann.office(), [])
  ann.say(ann.home(), [:credit(9000)])
  ann.heard
}

test "a token only opens its own end of its own desk" {
  with_server(() => {
    expect send("office", [:workstation(0, office_token)]) == [:welcome(0)]
    expect send("guess", [:viewer("a-guess-0123456789")]) == [:goodbye(:bad_token)]
    expect send("empty", [:viewer("")]) == [:goodbye(:bad_token)]
    expect send("spy", [:viewer(office_token)]) == [:goodbye(:bad_token)]
    expect send("forger", [:workstation(0, home_token)]) == [:goodbye(:bad_token)]
    expect send("bob", [:viewer(other_home_token)]) == [:goodbye(:no_workstation)]
    expect send("home", [:viewer(home_token)]) == [:welcome(0)]
  })
}

test "a client that doesn't begin by signing in is disconnected" {
  with_server(() => {
    reply = write_bytes("stranger", each("\0\x01?", "\0\x05P\0\0\0\0", "\x04\x01"), 1s)
    expect messages_in(reply.bytes()) == [:goodbye(:bad_message)]
    expect reply.is_closed()
  })
}

test "neither another desk nor a replaced connection changes what a desk's ends are sent" (
  moves: Moves,
) {
  with_server(() => {
    in_company = heard_by_ann("in company", moves, is_meddling: true)
    scenarios.kill()
    scenarios.start([])
    alone = heard_by_ann("alone", moves.filter(move => move.owner is :ann), is_meddling: false)
    expect in_company == alone
    expect alone.any(reply => not targets_of(reply).is_empty())
  })
}

// A plain model of saves and publishes that finish in any order, whichever arrived first.
import ./arrivals { Arrival, Arrivals }
import ./helpers { draft, log_in, pack, publish, refusal, release_pack, stage }

pub type LevelId = a | b
pub type Title = first | second

// A losing save is refused before its replays, and one that climbs is refused after them.
pub type Kind = save | publish | losing_save | climbing_save

pub data Request { place: u8, level: LevelId, kind: Kind, title: Title }

// The next save or publish is one that arrived in this place, after those that set the scene up,
// and has been replaying since.
pub fn arrived_as(place: Int) { Arrivals.next.answer_next(Arrival(100 + place)) }

fn design_of(kind: Kind, title: Title) -> Text {
  (beach, solution) = match kind {
    :save | :publish => ("@$.", "r")
    :losing_save => ("@$.", "w")
    :climbing_save => ("@=$.", "rr")
  }

  draft(beach, solution, title: title.name)
}

// The requests are in the order that they finish, which also decides between equal places.
pub fn compare(requests: [Request]) {
  dee = log_in("dee")
  for level in LevelId.all { _ = dee.put("/levels/{level}", design_of(:save, :first)) }
  release_pack(dee, "pair", pack("a b", assumes: "push"))

  var accepted = List<Request>()
  for turn, request in requests {
    Request { place, level, kind, title } = request
    (path, design) = ("/levels/{level}", design_of(kind, title))
    trial = if kind is :publish {
      some(stage(dee, level.name, design).int_at("trial"))
    } else {
      none
    }

    pages = ["{path}/design", "{path}/solutions", "{path}/trial"]
    before = pages.map(page => dee.get(page).body)

    arrived_as(Int(place) * requests.size + turn)
    reply = match trial {
      some(number) => publish(dee, level.name, number)
      none => dee.put(path, design)
    }

    is_overtaken = accepted.any(other => other.level == level and other.place > place)
    if kind is :losing_save {
      expect refusal(reply) == "422 not_a_win"
    } else if is_overtaken {
      expect refusal(reply) == "409 superseded"
    } else if kind is :climbing_save {
      expect refusal(reply) == "409 out_of_order"
    } else {
      expect reply.status() == 200 and dee.get(path).text_at("title") == title.name
      accepted.push(request)
      continue
    }

    expect pages.map(page => dee.get(page).body) == before
  }
}

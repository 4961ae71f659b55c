// The group's hotels. Giving one another chain is a rebranding.
import error
import format
import json { Json }
import server/http { Request, Response, SignedIn, Staff }
import server/verbs { Verbs }
import ../access
import ../clashes
import ../inheritance { Placement }
import ../names { Slug, Title }
import ../refusal { refuse_any }
import ../state { Hotel, database }
import ../waiving
import ./ids { own_id }
import ./limits
import ./paging { PageView, Paging, page_view }
import ./views { WaiverKey, or_refusal }

pub fn add_routes(edit router: http.Router<Text>) {
  router.read("GET /hotels", list)
  router.read("GET /hotels/:hotel_id", show)
  router.write("PUT /hotels/:hotel_id", save)
  router.with(limits.hotel_removal, group => group.write("DELETE /hotels/:hotel_id", delete))
}

data HotelView { id: Text, name: Text, chain: Text?, country: Text }
HotelView is Json { writes_null = true }

fn hotel_view(id: Str, hotel: Hotel) -> HotelView {
  HotelView { id, name: hotel.name, chain: hotel.placement.chain, country: hotel.placement.country }
}

fn list(caller: SignedIn<Text>, request: Request, wanted: Paging) -> PageView<HotelView> {
  database.read(request, state => {
    access.check_appointed(state, caller)
    page_view(
      state.hotels.all().page(wanted.from, wanted.limit, (id, hotel) => hotel_view(id, hotel))
    )
  })
}

fn show(caller: SignedIn<Text>, request: Request, hotel_id: Slug) -> HotelView {
  database.read(request, state => {
    access.check_appointed(state, caller)
    hotel_view(hotel_id, error.found(state.hotels.get(hotel_id)))
  })
}

// `chain` has to be sent, even as null, so that nobody unbrands a hotel by leaving it out.
data HotelForm is Json { name: Title, chain: Slug??, country: Slug }

data Saved is Json { hotel: format.Flat<HotelView>, ended_waivers: List<WaiverKey> }

fn save(caller: Staff<Text>, request: Request, hotel_id: Str, form: HotelForm) -> Response {
  id = own_id(hotel_id)
  chain = error.check_field("chain", form.chain, "is needed, and is null for an unbranded hotel")
  hotel = Hotel { name: form.name, placement: Placement { chain, country: form.country } }
  database.write(request, caller, (state, _) => or_refusal(() => {
    if not hotel.placement.sources().all(source => state.has_source(source)) {
      fail error.new(422, "There's no such chain or country.", code: "unknown_source")
    }

    refuse_any(clashes.in_hotel(state, id, hotel.placement))
    former = state.hotels.get(id)?.placement
    ended = waiving.end_on_move(edit state, id, former else hotel.placement, hotel.placement)
    state.hotels.put(id, hotel)
    http.json_of(if former is none { 201 } else { 200 }, Saved {
      hotel: format.Flat { value: hotel_view(id, hotel) },
      ended_waivers: ended.map(rule => WaiverKey { hotel: id, rule }),
    })
  }))
}

fn delete(caller: Staff<Text>, request: Request, hotel_id: Slug) -> Response {
  database.write(request, caller, (state, _) => {
    if not state.hotels.has(hotel_id) { fail error.not_found() }
    state.remove_hotel(hotel_id)
    http.empty(204)
  })
}

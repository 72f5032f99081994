// Data that earlier versions saved still opens.
import server/scenarios { TestClient, kill, start }
import ../main { with_server }
import ./helpers { cut_spacer, cutting, first_game, log_in, numbers_at, scrap_costs }

with scenarios

// Starts the server on a data folder that an earlier version wrote, and gives the scene Ann and the
// path of her game.
fn after_upgrading(folder: [(Str, [u8])], scene: fn(TestClient, Str)) {
  with_server(autostart: false, () => {
    for (name, bytes) in folder { scenarios.write_file("data/{name}", bytes) }
    start([])
    ann = log_in("ann")
    scene(ann, first_game(ann))
  })
}

// The data folder of the version before `delivered`, from a scene in which Ann's spacers 13 and 14
// came at 2,000 and were each cut by 50. She then scrapped spacer 13, and ended day 1.
const data_before_delivered = embed "data_before_delivered/"

test "an old game keeps its reports, and its sizes count as delivered as they are on upgrading" {
  after_upgrading(data_before_delivered, (ann, game) => {
    spoiled = `{"part":13,"kind":"spacer","sizes":[{"feature":"thickness","size":1949,"sound":{"low":1985,"high":2015}}]}`
    first_report =
      `{"day":1,"points":-46,"good_fits":[],"escaped_faults":[],"needlessly_scrapped":[],`
        + "\"rightly_scrapped\":[{spoiled}],\"parts_stored\":23\}"
    expect ann.get("{game}/days/1/report").body == first_report
    expect ann.get(game).int_at("score") == -46

    is_cut_again = each(false, true)
    if is_cut_again {
      _ = ann.post("{game}/parts/14/rework", cutting(:thickness, 1))
    }

    expect scrap_costs(ann.get(game)) == [(14, 0)]
    _ = ann.post("{game}/parts/14/scrap", "")
    report = ann.post("{game}/days/2/end", "")
    if is_cut_again {
      expect report.int_at("rightly_scrapped.0.sizes.0.delivered") == 1_949
    } else {
      expect report.json_at("rightly_scrapped.0") == spoiled.replace("13", "14")
    }

    expect ann.get("{game}/days/1/report").body == first_report
  })
}

// The data folder of the version before odds, from a scene in which Ann shipped a hinge on day 1,
// ended that day, and then shipped the unmeasured gatewing 2, 8, 15, 16.
const data_before_odds = embed "data_before_odds/"

test "an old report stays without odds, and a hinge that shipped before the upgrade gains them" {
  after_upgrading(data_before_odds, (ann, game) => {
    first_report = `{"day":1,"points":-20,"good_fits":[`
      + `{"assembly":1,"design":"gatewing","label":"may_fit","gaps":[`
      + `{"gap":"end_play","opening":{"part":1,"feature":"span","size":39985},"stack":[`
      + `{"part":13,"feature":"thickness","size":1995},{"part":7,"feature":"length","size":35956},`
      + `{"part":14,"feature":"thickness","size":1992}],`
      + `"size":42,"window":{"low":20,"high":100},"verdict":"fits"},`
      + `{"gap":"clearance","opening":{"part":1,"feature":"bore","size":8028},"stack":[`
      + `{"part":7,"feature":"diameter","size":8008}],`
      + `"size":20,"window":{"low":12,"high":52},"verdict":"fits"}]}],`
      + `"escaped_faults":[],"needlessly_scrapped":[],"rightly_scrapped":[],"parts_stored":20}`
    expect ann.get("{game}/days/1/report").body == first_report
    expect numbers_at(ann.get(game), "assemblies.1", ["odds", "worth"]) == [51, -20]

    report = ann.post("{game}/days/2/end", "")
    expect report.contains(`"assembly":2,"design":"gatewing","label":"may_fit","odds":51,`)
    expect (report.int_at("expected_points"), report.int_at("parts_stored")) == (-100, 40)

    kill()
    start([])
    expect ann.get("{game}/days/1/report").body == first_report
    expect ann.get("{game}/days/2/report").body == report.body
  })
}

// The data folder of the version before scrap costs, from a scene in which Ann read these by
// micrometer, and then made these cuts:
//   housing 1: span 40,000 and bore 8,052, span cut by 50
//   spacers 13 and 16: 2,000 and 2,020, uncut
//   spacers 14, 15 and 17: 2,000, 2,020 and 2,025, cut by 50, 20 and 1
const data_before_costs = embed "data_before_costs/"

test "an old game shows each scrap cost that its limits settle" {
  after_upgrading(data_before_costs, (ann, game) => {
    // Nothing says how deep spacer 14 was cut, and so whether it came sound. Spacer 17 is still too
    // thick, so it came that way, and another cut doesn't lose that.
    expect scrap_costs(ann.get(game)) == [(1, 0), (13, 10), (15, 10), (16, 0), (17, 0)]
    expect cut_spacer(ann, game, 17, 50) == (1_966, 1_974, some(0))

    for part in [1, 13, 15, 16, 17] { _ = ann.post("{game}/parts/{part}/scrap", "") }
    report = ann.post("{game}/days/1/end", "")
    expect numbers_at(report, "needlessly_scrapped", ["0.part", "1.part"]) == [13, 15]
    expect numbers_at(report, "rightly_scrapped", ["0.part", "1.part", "2.part"]) == [1, 16, 17]
  })
}

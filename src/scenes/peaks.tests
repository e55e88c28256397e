// Finding sustained peaks.
import server/scenarios
import /src/main { with_server }
import ./helpers { batch, new_study, sign_up }

test "a peak is found across midnight, on its own phase" with scenarios {
  with_server(() => {
    ann = sign_up("ann")
    path = new_study(ann)
    expect ann.get("{path}/peaks").int_at("phases.0.peaks.size") == 0

    loads = ["1,9,0", "1,9,0", "20,9,0", "30,9,0", "30,1,0", "20.001,null,0", "1,40,0", "1,1,0"]
    _ = ann.post("{path}/readings", batch("2027-02-01T23:00:00Z", loads))
    found = ann.get("{path}/peaks?minutes=60&count=1")
    expect found.text_at("phases.0.peaks.0.start") == "2027-02-01T23:30:00+00:00"
    expect found.text_at("phases.0.peaks.0.end") == "2027-02-02T00:30:00+00:00"
    expect found.json_at("phases.0.peaks.0.average_amps") == "25.001"
    expect found.json_at("phases.0.peaks.0.highest_amps") == "30.000"
    expect found.json_at("phases.1.peaks.0.average_amps") == "12.500"
    expect found.int_at("phases.1.peaks.0.missing_readings") == 1
    expect found.int_at("phases.2.peaks.size") == 0

    expect ann.get("{path}/peaks").int_at("phases.0.peaks.size") == 3
    expect ann.get("{path}/peaks?minutes=20").status() == 400
  })
}

// The figures of just the trees from a least diameter up.
import server/scenarios { anonymous }
import ../main { with_server }
import ./api { add_plot, hire }
import ./north { add_report, c_and_d, figures, set_up_north, species_in }

test "a tree of exactly the least diameter counts, and with none that thick the total is 0"
    with scenarios {
  with_server(() => {
    (_, cal) = set_up_north()
    first = cal.get("/plots/A/reports/1/growth?at_least_cm=30")
    expect first.json_at("at_least_cm") == "30.0" and species_in(first) == ["pine"]
    expect figures(first, "total.basal_area") == "baseline 6.25, end 6.25"
    expect figures(first, "total.trees") == "baseline 63.7, end 63.7"
    expect figures(cal.get("/plots/A/reports/1/growth?at_least_cm=30.1"), "total.basal_area")
      == "baseline 4, end 4"

    bare = cal.get("/plots/A/reports/1/growth?at_least_cm=40.1")
    expect figures(bare, "total.trees") == "" and figures(bare, "total.basal_area") == ""
    expect bare.json_at("species") == "[]"
    for path in ["/plots/A/reports/2", "/stands/north"] {
      expect figures(cal.get("{path}/growth?at_least_cm=40.1"), "total.yearly") == ""
    }
  })
}

test "a least diameter leaves out the thinner trees, whatever became of them" with scenarios {
  with_server(() => {
    (_, cal) = set_up_north()
    from_30 = cal.get("/plots/A/reports/2/growth?at_least_cm=30")
    expect figures(from_30, "total.basal_area") == "start 6.25, growth 0.64, harvested 4, end 2.89"
    expect figures(from_30, "total.trees") == "start 63.7, harvested 31.8, end 31.8"
    expect figures(from_30, "total.yearly") == "growth 0.16, harvested 1"

    from_12 = cal.get("/plots/A/reports/2/growth?at_least_cm=12")
    expect figures(from_12, "total.basal_area")
      == "start 7.25, new_growth 0.36, growth 1.08, harvested 4, end 4.69"
    expect species_in(from_12) == ["pine"]

    all = cal.get("/plots/A/reports/2/growth")
    expect not all.contains("at_least_cm")
    expect cal.get("/plots/A/reports/2/growth?at_least_cm=10").body
      == `{"at_least_cm":10.0,` + all.body[1..]

    third = cal.get("/plots/A/reports/3/growth?at_least_cm=20")
    expect figures(third, "total.basal_area")
      == "start 4.33, missed_before 2.25, growth 1.24, end 7.82"
    expect figures(third, "total.yearly") == "growth 0.31"
    expect species_in(third) == ["pine", "spruce"]
    expect figures(third, "species.0.basal_area")
      == "start 4.33, missed_before 2.25, growth 0.52, reclassified -2.89, end 4.21"
    expect figures(third, "species.1.basal_area") == "growth 0.72, reclassified 2.89, end 3.61"
  })
}

test "a survivor that grows to the least diameter, or shrinks below it, is reclassified"
    with scenarios {
  with_server(() => {
    fay = hire("fay", "forester")
    add_plot(fay, "A", 10, "north")
    for (year, birch, pine) in [(2016, "30", "28"), (2020, "29.8", "32"), (2024, "30", "34")] {
      add_report(fay, "A", year, ["1 birch {birch} 4 10", "2 pine {pine} 7 120"])
    }

    second = fay.get("/plots/A/reports/2/growth?at_least_cm=30")
    expect figures(second, "total.basal_area")
      == "start 2.25, growth 0.6, reclassified -0.29, end 2.56"
    expect figures(second, "total.yearly") == "growth 0.15"
    expect species_in(second) == ["birch", "pine"]
    expect figures(second, "species.0.basal_area") == "start 2.25, reclassified -2.25"
    expect figures(second, "species.0.trees") == "start 31.8, reclassified -31.8"
    expect figures(second, "species.1.basal_area") == "growth 0.6, reclassified 1.96, end 2.56"
    expect figures(second, "species.1.trees") == "reclassified 31.8, end 31.8"

    third = fay.get("/plots/A/reports/3/growth?at_least_cm=30")
    expect figures(third, "total.basal_area")
      == "start 2.56, growth 0.36, reclassified 2.22, end 5.14"
    expect figures(third, "total.trees") == "start 31.8, reclassified 31.8, end 63.7"
  })
}

test "a stand uses the same plots with a least diameter, and one with no such tree counts as 0"
    with scenarios {
  with_server(() => {
    (_, cal) = set_up_north()
    latest = cal.get("/stands/north/growth?at_least_cm=30")
    expect latest.json_at("at_least_cm") == "30.0" and latest.json_at("left_out") == c_and_d
    expect latest.json_at("plots") == `[{"code":"A","report":3},{"code":"B","report":2}]`
    expect figures(latest, "total.basal_area")
      == "start 1.445, missed_before 1.125, growth 0.36, end 2.93"
    expect figures(latest, "total.yearly") == "growth 0.09, growth_error 0.09"
    expect not cal.get("/stands/north/growth").contains("at_least_cm")

    earlier = cal.get("/stands/north/growth?as_of=2020-06-01&at_least_cm=20")
    expect figures(earlier, "total.basal_area")
      == "start 5.625, growth 0.96, harvested 2, end 4.585"
    expect figures(earlier, "total.yearly") == "growth 0.345, harvested 0.5, growth_error 0.075"

    unused = cal.get("/stands/north/growth?as_of=2017-01-01&at_least_cm=20")
    expect unused.json_at("at_least_cm") == "20.0" and unused.json_at("plots") == "[]"
    expect not unused.contains("total")
  })
}

test "a least diameter is one that a crew could upload, and asking changes nothing" with scenarios {
  with_server(() => {
    (_, cal) = set_up_north()
    saved = ["/plots/A", "/plots/A/trees", "/plots/A/reports/2", "/stands/north/growth"]
    before = saved.map(path => cal.get(path).body)
    for path in ["/plots/A/reports/2", "/stands/north"] {
      for diameter in ["0", "-5", "20.05", "2000.1", "big", ""] {
        expect cal.get("{path}/growth?at_least_cm={diameter}").status() == 400
      }

      for diameter in ["0.1", "2000"] {
        expect cal.get("{path}/growth?at_least_cm={diameter}").status() == 200
      }

      expect anonymous().get("{path}/growth?at_least_cm=big").status() == 401
    }

    for path in ["/plots/A/reports/4", "/stands/south"] {
      expect cal.get("{path}/growth?at_least_cm=20").status() == 404
      expect cal.get("{path}/growth?at_least_cm=big").status() == 400
    }

    expect saved.map(path => cal.get(path).body) == before
  })
}

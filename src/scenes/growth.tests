// A report's figures per hectare.
import server/scenarios
import ../main { with_server }
import ./api { commit, confirm, hire, set_radius, set_up_surveyed_plot, upload }
import ./north {
  commit_third_report_of_a, figures, set_up_plot_a, set_up_plot_b, set_up_plot_c, species_in,
}

test "a first report's figures are all baseline" with scenarios {
  with_server(() => {
    set_up_plot_a(hire("fay", "forester"))
    first = hire("cal", "crew").get("/plots/A/reports/1/growth")
    expect first.json_at("total")
      == `{"trees":{"start":0.0,"baseline":127.3,"new_growth":0.0,"missed_before":0.0,"growth":0.0,`
        + `"reclassified":0.0,"deaths":0.0,"harvested":0.0,"end":127.3,"missing":0.0},`
        + `"basal_area":{"start":0.000,"baseline":7.500,"new_growth":0.000,"missed_before":0.000,`
        + `"growth":0.000,"reclassified":0.000,"deaths":0.000,"harvested":0.000,"end":7.500,`
        + `"missing":0.000}}`
    expect species_in(first) == ["birch", "pine"]
    expect figures(first, "species.0.basal_area") == "baseline 0.25, end 0.25"
    expect figures(first, "species.1.basal_area") == "baseline 7.25, end 7.25"
  })
}

test "figures count a harvest and a missing tree, and nothing that isn't committed" with scenarios {
  with_server(() => {
    fay = hire("fay", "forester")
    set_up_plot_a(fay)
    second = fay.get("/plots/A/reports/2/growth")
    expect figures(second, "total.basal_area")
      == "start 7.5, new_growth 0.36, growth 1.08, harvested 4, end 4.94, missing 0.25"
    expect figures(second, "total.trees")
      == "start 127.3, new_growth 31.8, harvested 31.8, end 127.3, missing 31.8"
    expect fay.get("/plots/A/reports/3/growth").status() == 404

    commit_third_report_of_a(fay)
    expect fay.get("/plots/A/reports/2/growth").body == second.body
  })
}

test "a tree whose species changed moves at its earlier size, and grows as the new one"
    with scenarios {
  with_server(() => {
    fay = hire("fay", "forester")
    set_up_plot_a(fay)
    commit_third_report_of_a(fay)
    third = fay.get("/plots/A/reports/3/growth")
    expect figures(third, "total.basal_area")
      == "start 4.94, missed_before 2.25, growth 1.8, deaths 0.36, end 8.63"
    expect species_in(third) == ["birch", "pine", "spruce"]
    expect figures(third, "species.0.basal_area") == "start 0.25, growth 0.56, end 0.81"
    expect figures(third, "species.1.basal_area")
      == "start 4.69, missed_before 2.25, growth 0.52, reclassified -2.89, deaths 0.36, end 4.21"
    expect figures(third, "species.2.basal_area") == "growth 0.72, reclassified 2.89, end 3.61"
    expect figures(third, "species.2.trees") == "reclassified 31.8, end 31.8"
  })
}

test "an old report has figures once its plot has a radius, and itself reads as it did"
    with scenarios {
  with_server(() => {
    fay = hire("fay", "forester")
    set_up_plot_b(fay)
    report = fay.get("/plots/B/reports/2")
    refused = fay.get("/plots/B/reports/2/growth")
    expect refused.status() == 409 and refused.text_at("error") == "no_radius"
    expect fay.get("/plots/B/reports/2/growth?at_least_cm=20").text_at("error") == "no_radius"
    expect fay.get("/plots/B/reports/2/growth?at_least_cm=0").status() == 400
    for path in ["B/reports/0", "B/reports/3", "Z/reports/1"] {
      expect fay.get("/plots/{path}/growth").status() == 404
    }

    expect fay.patch("/plots/B", `{"radius_m":5}`).text_at("stand") == "north"
    second = fay.get("/plots/B/reports/2/growth")
    expect figures(second, "total.basal_area") == "start 4, growth 0.84, end 4.84"
    expect figures(second, "total.yearly") == "growth 0.42"
    expect fay.get("/plots/B/reports/2").body == report.body
  })
}

test "a border tree counts if it's kept, and not if it's ignored" with scenarios {
  with_server(() => {
    fay = hire("fay", "forester")
    set_up_plot_c(fay)
    expect figures(fay.get("/plots/C/reports/1/growth"), "total.basal_area") == "baseline 2, end 2"
  })
}

test "yearly growth counts each survivor's own years, and the rest count the report's"
    with scenarios {
  with_server(() => {
    fay = hire("fay", "forester")
    set_up_plot_a(fay)
    expect not fay.get("/plots/A/reports/1/growth").contains("yearly")
    expect fay.get("/plots/A/reports/2/growth").json_at("total.yearly")
      == `{"growth":0.270,"new_growth":0.090,"deaths":0.000,"harvested":1.000}`

    // The birch was missing, and has grown for eight years.
    commit_third_report_of_a(fay)
    third = fay.get("/plots/A/reports/3/growth")
    expect figures(third, "total.yearly") == "growth 0.38, deaths 0.09"
    expect List.filled_by(3, index => figures(third, "species.{index}.yearly"))
      == ["growth 0.07", "growth 0.13, deaths 0.09", "growth 0.18"]
  })
}

test "shrinkage counts against growth, and a day is 1 in 365.25 of a year" with scenarios {
  with_server(() => {
    (fay, cal) = set_up_surveyed_plot(["1 pine 2000 0 0", "2 pine 2000 1 0"])
    set_radius(fay, 1)
    _ = confirm(cal, 2, "dead")
    _ = upload(cal, "2020-06-02", ["1 pine 1999.6 0 0"])
    _ = commit(fay)
    second = cal.get("/plots/P1/reports/2/growth")
    expect second.json_at("total.basal_area.growth") == "-399.960"
    expect figures(second, "total.yearly") == "growth -146085.39, deaths 365250000"
  })
}

test "a report with no trees has a total of 0, and no species" with scenarios {
  with_server(() => {
    (fay, _) = set_up_surveyed_plot([])
    set_radius(fay, 10)
    bare = fay.get("/plots/P1/reports/1/growth")
    expect figures(bare, "total.trees") == "" and bare.json_at("species") == "[]"
  })
}

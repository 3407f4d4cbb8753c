// A session's name has its year, unless that's the present one by the lab's clock.
import test_tabs { css }
import server/scenarios { day, move_clock }
import ./account { joined, signed_in }
import ./away { at, go_away, monday_afternoon, own_period }
import ./lab { booth, confirm_session, first_session, list_job, open_lab, reverb }
import ./main { play }

test "next year's sessions have their year, and so do this year's once it's over"
    with scenarios, test_tabs {
  set_time_limit(2m)
  play(() => {
    (mia, ann, bo) = (open_lab(), joined("Ann"), joined("Bo"))
    _ = list_job(ann, "Fan", reverb, 0, 100)
    _ = go_away(ann, own_period(ann, monday_afternoon, at("03-01", :afternoon, 2028)))
    tab = ann.open_tab("/queue")
    expect tab.texts(css(".when")) == ["Thu 2 Mar 2028, morning"]
    expect tab.texts(css(".reason"))
      == ["Ann is away from Mon 1 Mar, afternoon through Wed 1 Mar 2028, afternoon."]
    tab.visit("/away")
    expect tab.texts(css("tbody td"))[1..3] == [first_session, "Wed 1 Mar 2028, afternoon"]
    tab.close()

    _ = list_job(bo, "Drill", booth, 0, 100)
    confirm_session(mia, first_session)
    move_clock(day * 308)  // to Mon 3 Jan 2028
    later = signed_in("bo").open_tab("/jobs/2")
    expect later.texts(css(".stats .session-link")) == ["Mon 1 Mar 2027, afternoon"]
    expect later.texts(css(".history p"))[0] == "Confirmed for Mon 1 Mar 2027, afternoon"
    later.visit("/queue")
    expect later.texts(css(".when")) == ["Thu 2 Mar, morning"]
  })
}

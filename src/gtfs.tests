import ./samples { known_landings, monday, operator, sailings_on }

test "every table of a feed with an interval, a night boat and both kinds of exception" {
  // Mondays and Tuesdays for four weeks, except one Tuesday, and with one Friday.
  days = [0, 1, 7, 11, 14, 15, 21, 22].map(offset => Day(monday + offset))
  schedules = timetable.condense(sailings_on(days, [480, 500, 520, 1430]))
  feed = write(operator(), known_landings(), schedules)
  expect feed.map((kind, text) => "# {kind.file_name()}\n{text}").join("") == """
    # agency.txt
    agency_id,agency_name,agency_url,agency_timezone
    1,"Laguna, S.p.A.",https://laguna.example,Europe/Rome
    # stops.txt
    stop_id,stop_name,stop_lat,stop_lon
    AIR,Pontile AIR,45.5,12.3
    MUR,Pontile MUR,45.5,12.3
    # routes.txt
    route_id,agency_id,route_short_name,route_type
    Blu,1,Blu,4
    # trips.txt
    route_id,service_id,trip_id
    Blu,S1,P1-1
    Blu,S1,P1-2
    # stop_times.txt
    trip_id,arrival_time,departure_time,stop_id,stop_sequence,pickup_type,drop_off_type
    P1-1,07:55:00,08:00:00,AIR,1,0,1
    P1-1,08:30:00,08:32:00,MUR,2,1,0
    P1-2,23:45:00,23:50:00,AIR,1,0,1
    P1-2,24:20:00,24:22:00,MUR,2,1,0
    # frequencies.txt
    trip_id,start_time,end_time,headway_secs,exact_times
    P1-1,08:00:00,08:40:01,1200,1
    # calendar.txt
    service_id,monday,tuesday,wednesday,thursday,friday,saturday,sunday,start_date,end_date
    S1,1,1,0,0,0,0,0,20270104,20270126
    # calendar_dates.txt
    service_id,date,exception_type
    S1,20270115,1
    S1,20270112,2

    """
}

// The screen at the end of a parade.
import fields
import icons { Icon }
import extra/data_table
import extra/zoomable { Zoomable }
import ./game
import ./ghosts
import ./maps { ScrapeMap }
import ./presses { SettlingSection }
import ./rules/parade { clock_time }
import ./rules/report { ListedScrape, Report, Ribbon }
import ./rules/splits
import ./rules/wagon

// A longer list of scrapes scrolls, and results.css cuts it off partway through the next row.
const rows_in_view = 6

pub view Results(report: Report) {
  <SettlingSection class="results" aria-label="How it went">
    <figure>
      <Zoomable label="The map of every scrape">
        <ScrapeMap town={game.town} report={report}/>
      </Zoomable>
      <figcaption>
        <span class="track">"The wagon's track"</span>
        <span class="scrape">"Scrape"</span>
        <span class="halt">"Marshal's stop"</span>
      </figcaption>
    </figure>
    <div class="account">
      <hgroup>
        <h1>"Harvest home!"</h1>
        <p>"{report.route.title}. {report.verdict()}"</p>
        if report.is_practice {
          <p class="caveat">"This was practice, so it wins no ribbon and isn't saved."</p>
        } else if ghosts.has_failed(report.route) {
          <p class="caveat">"This parade couldn't be saved as your ghost."</p>
        }
      </hgroup>
      <ul class="ribbons">
        for ribbon in Ribbon.all { <RibbonCard report={report} ribbon={ribbon}/> }
      </ul>
      <StreetTable/>
      if not report.scrapes.is_empty() { <ScrapeTable scrapes={report.scrapes}/> }
      <WhatNext report={report}/>
    </div>
  </SettlingSection>
}

fn figure_for(report: Report, ribbon: Ribbon) -> Text {
  match ribbon {
    :unscratched => report.scrapes.size.with_noun("scrape", "scrapes")
    :punctual => "{clock_time(report.seconds)} of {clock_time(report.route.bell_seconds)}"
    :courteous => report.halts.size.with_noun("stop", "stops")
  }
}

view RibbonCard(report: Report, ribbon: Ribbon) {
  <li class.won={report.has_won(ribbon)} tabindex="0" data-tip={ribbon.condition}>
    <Icon name={icons.award}/>
    <strong>{figure_for(report, ribbon)}</strong>
    <small>
      if report.is_practice {
        "No ribbon in practice"
      } else if report.has_won(ribbon) {
        "Won: {ribbon.title}"
      } else {
        "Missed: {ribbon.title}"
      }
    </small>
  </li>
}

view StreetTable() {
  live columns = [
    data_table.column("street", "Street", sortable: false),
    data_table.column("ticks", "Time", sortable: false),
    data_table.column("gain", "Vs. the ghost", sortable: false, hidden: game.rival is none),
  ]
  live rows = splits.splits_of(game.recorded, game.rival)
  live table = data_table.table(@rows, row => row.street, @columns)

  <data_table.Table table={@table} label="Streets" cards={false} class="listing streets">
    view cell(row, field) {
      match field {
        "street" => "{row.street}"
        "ticks" => "{splits.in_seconds(row.ticks)}"
        else => if row.gain is some(gain) { "{splits.gain_words(gain)}" }
      }
    }
  </data_table.Table>
}

data Row { number: Int, seconds: Int, place: Text, kilometers_an_hour: F64 }
Row is fields.Fields

fn row_for(scrape: ListedScrape) -> Row {
  place = "{scrape.street}, {scrape.what}"
  kilometers_an_hour = wagon.kilometers_an_hour(scrape.speed)
  Row { number: scrape.number, seconds: scrape.seconds, place, kilometers_an_hour }
}

view ScrapeTable(scrapes: List<ListedScrape>) {
  live columns = [
    data_table.column("number", "No.", width: 56, numeric: true),
    data_table.column("place", "What was hit", cell_class: "wrap"),
    data_table.column("seconds", "Time", width: 64, numeric: true),
    data_table.column("kilometers_an_hour", "km/h", width: 64, numeric: true),
  ]
  live table =
    data_table.table(scrapes.map(row_for), row => "{row.number}", @columns, is_paged: false)
  live is_long = scrapes.size > rows_in_view

  <div class="scrapes" class.long={@is_long}>
    <p>
      <span>"Choose a scrape to watch it."</span>
      if @is_long { <b>"Scroll for all {scrapes.size} ↓"</b> }
    </p>
    <data_table.Table table={@table} label="Scrapes" cards={false} class="listing">
      view cell(row, field) {
        match field {
          "place" => {
            <button class="plain row-link" on.click={game.watch_scrape(row.number)}>
              {row.place}
            </button>
          }
          "seconds" => "{clock_time(row.seconds)}"
          "kilometers_an_hour" => "{row.kilometers_an_hour.to_fixed(1)}"
          else => "{@table.cell_text(row, field)}"
        }
      }
    </data_table.Table>
  </div>
}

view WhatNext(report: Report) {
  <footer class="row">
    <button class="primary" autofocus on.click={game.start(report.route)}>"Haul again"</button>
    <button on.click={game.watch()}>"Watch it back"</button>
    if report.route.next() is some(next) {
      <button on.click={game.start(next)}>"On to {next.title}"</button>
    }
    <button on.click={game.show_title()}>"Choose a route"</button>
  </footer>
}

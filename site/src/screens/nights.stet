// The log of every lab night.
import browser
import icons { Icon }
import extra/data_table { DataTable }
import ../parts/layout { Layout }
import ../parts/night_table { NightCell }
import ../register
import ../rules/night_log

pub view Nights() at "/nights" in Layout {
  live rows = night_log.all_rows(register.roster)
  live table = data_table.table(@rows, row => row.id, night_table.columns(), default_sort: "-date")
  live count = @table.total else 0

  fn download() {
    text = night_log.to_csv(@table.matching_rows())
    Files.download(File([text], "lab-nights-{register.today}.csv"))
  }

  <title>"Nights · Sleep Roster"</title>
  <header>
    <hgroup><h1>"Nights"</h1><p>"Every lab night that's been slept or booked."</p></hgroup>
    <button disabled={@count == 0} on.click={download()}>
      <Icon name={icons.download}/>"Download {@count.with_noun("night", "nights")} as CSV"
    </button>
  </header>
  <DataTable table={@table} label="Nights" empty="No night has been booked yet." cell={NightCell}/>
}

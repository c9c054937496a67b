// Saved surveys for a test to start from, and the place in the browser that holds them.
import json { Json }
import test_tabs { BrowserTab, open_tab }
import ./survey { Survey }

const key = "tally"

pub fn read(tab: BrowserTab) -> Text? { tab.stored(:unsent, key) }

// Saves this as another tab would. A tab that's asleep doesn't hear of it.
pub fn write(tab: BrowserTab, text: Str?, is_heard: Bool = true) {
  tab.store(:unsent, key, text, is_heard: is_heard)
}

// A tab whose page was loaded with this already saved.
pub fn open(text: Str) -> BrowserTab {
  tab = open_tab("/")
  write(tab, text)
  tab.reload()
  tab
}

// As the page writes it, with a row for each mark.
pub const every_mark = `{"survey":{"site":"acme.com","variants":{`
  + `"akme.com":{"price":0.00,"mark":"ticked"},"acmy.com":{"mark":"ours"},`
  + `"acne.com":{"price":5.00,"mark":"taken"},"ackme.com":{"mark":"open"}},`
  + `"strokes":["akme.com","acmy.com","acne.com","ackme.com"],"list_prices":{"com":9.50}},`
  + `"currency":"eur","is_sample":false,"start_id":"a"}`

pub fn start_id(tab: BrowserTab) -> Text {
  sheet = json.try_decode<SheetJson>(read(tab) else "")
  sheet?.start_id else panic("no survey has been started")
}

pub data Row { name: Text, price: Int? = none, mark: Text? = none }

// This isn't written by the page's own types, so it can also be a survey that the page refuses.
pub data Stored {
  site: Text = "a.com",
  rows: List<Row> = [],
  strokes: List<Text> = [],
  list_prices: List<(Text, Int)> = [],
  currency: Text? = none,
  start_id: Text? = none,
}

// A survey of a0.com, a1.com and so on, which the listeners spell in turn.
pub fn long_survey(spellings: Size, listeners: Size, price: fn(Int) -> Int?) -> Stored {
  Stored {
    rows: List.filled_by(spellings, n => Row { name: "a{n}.com", price: price(n) }),
    strokes: List.filled_by(listeners, n => "a{n % spellings}.com"),
  }
}

pub fn Stored.text(self) -> Text {
  json.encode(SheetJson { survey: @survey_json(), currency: @currency, start_id: @start_id })
}

pub fn Stored.can_be_read(self) -> Bool { @decoded() is not none }

pub fn Stored.survey(self) -> Survey { @decoded() else panic("it can't be read") }

fn Stored.decoded(self) -> Survey? { json.try_decode<Survey>(json.encode(@survey_json())) }

// A field that's none is left out, as it was by the pages from before that field.
data SheetJson is Json { survey: SurveyJson, currency: Text? = none, start_id: Text? = none }
data RowJson is Json { price: Int? = none, mark: Text? = none }

data SurveyJson is Json {
  site: Text,
  variants: Map<Text, RowJson>,
  strokes: List<Text>,
  list_prices: Map<Text, Int>? = none,
}

fn Stored.survey_json(self) -> SurveyJson {
  SurveyJson {
    site: @site,
    variants: Map.of(@rows, row => (row.name, RowJson { price: row.price, mark: row.mark })),
    strokes: @strokes,
    list_prices: if @list_prices.is_empty() { none } else { Map.of(@list_prices, line => line) },
  }
}

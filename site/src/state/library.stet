// All the recipes that the page knows.
import ../exchange/exchange

pub live shelf = exchange.shelf()

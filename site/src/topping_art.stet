// How a topping is drawn, which is guessed from its name.
import text_search

type Shape = round | ring | leaf | chunk | cap

// The first row that has a word of the name wins. The last few are for names that match nothing.
pub table Look | words: Str                              | shape: Shape | color: Literal {
  salami       | "pepperoni salami chorizo diavola"      | :round       | "#c0301c"
  mushroom     | "mushroom funghi truffle"               | :cap         | "#8a6a4f"
  olive        | "olive"                                 | :ring        | "#35302c"
  pineapple    | "pineapple hawaii corn"                 | :chunk       | "#e39400"
  ham          | "ham bacon prosciutto"                  | :chunk       | "#e2737f"
  meat         | "sausage meat beef"                     | :round       | "#7a4126"
  chicken      | "chicken bbq"                           | :chunk       | "#a85a1e"
  pepper       | "veg pepper jalape chil"                | :ring        | "#3f8f2f"
  onion        | "onion"                                 | :ring        | "#94408f"
  fish         | "anchov tuna fish"                      | :leaf        | "#5f7787"
  herb         | "margherita basil spinach pesto rocket" | :leaf        | "#2e7d3a"
  cheese       | "cheese formaggi plain"                 | :round       | "#fff6dc"
  red          | ""                                      | :chunk       | "#d2452b"
  plum         | ""                                      | :round       | "#6d3a6b"
  lime         | ""                                      | :chunk       | "#7a9a2a"
  rust         | ""                                      | :ring        | "#cf5f1a"
}

pub fn look_of(topping: Str) -> Look {
  known = Look.all.first_where(
    look => look.words.words().list().any(word => text_search.contains(topping, word))
  )
  others = Look.all.filter(look => look.words.is_empty())
  known else others[topping.bytes.sum(byte => Int(byte)) % others.size]
}

// One piece of a topping, about 16 units across and centered on the origin.
pub view Piece(look: Look, ...g) {
  <g fill={look.color} ...>
    match look.shape {
      :round => <circle r="7.5"/>
      :ring => <circle r="5" fill="none" stroke={look.color} stroke-width="3.5"/>
      :leaf => <path d="M-7 7Q-9-7 7-7Q9 7-7 7Z"/>
      :chunk => <rect x="-6" y="-5" width="12" height="10" rx="2" transform="rotate(25)"/>
      :cap => <path d="M-8 1A8 8 0 0 1 8 1H3V7H-3V1Z"/>
    }
  </g>
}

pub view ToppingIcon(topping: Str) {
  <svg class="topping-icon" viewBox="-12 -12 24 24" aria-hidden="true">
    <circle r="12" class="cheese"/>
    <Piece look={look_of(topping)}/>
  </svg>
}

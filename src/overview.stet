// What the report says of the script itself, whatever the loggers made of it.
import ./script { Event }
import ./setbacks { Setbacks }

// `setbacks` is none if the clock never goes back.
pub data Overview { restarts: Size, setbacks: Setbacks? }

pub fn of(events: [Event]) -> Overview {
  Overview {
    restarts: events.count(event => event.action is :restart),
    setbacks: setbacks.find(events),
  }
}

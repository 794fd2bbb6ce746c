# emitter
A typed event emitter that queues nested emissions, so that all listeners see events in one order.

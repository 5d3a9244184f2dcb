// What each command changes, and what it leaves alone.
part of commands

// Each does what its form was told, to the item or the line that it names.
pub proof fn does_as_asked(command: Command, job: Job, answers: Form) {
  claim if command.run(job, answers) returns outcome {
    was = job.parts
    now = outcome.job.parts
    match command {
      :set_order => identical(now, was)
      :count_stock(id) => now.lines == was.lines
        and now.items == was.items.with_item_at(id, Item {
          ..was.items[id],
          stock: answers.count(:stock),
          to_check: false,
        })
      :edit_item(id) => now.lines == was.lines
        and now.items.size == was.items.size
        and now.items[id].name == answers.name()
        and now.items[id].stock == answers.count(:stock)
        and now.items[id].to_check == (was.items[id].to_check and not answers.is_typed(:stock))
        and now.items[id].kind == match was.items[id].kind {
          :assembly => :assembly
          :part(_) => :part(Pack { size: answers.quantity(:pack_size), price: answers.price() })
        }
      :delete_item(id) => was.items[id].stock == 0 and edits.is_deleted(was, now, id)
      :add(parent, kind) => {
        listed = was.find(answers.name_to_find())
        now.lines
            == was.lines + [
              Line {
                parent,
                child: listed else was.items.size,
                quantity: answers.quantity(:quantity),
              },
            ]
          and if listed is none {
            are_kept(was.items + [Item { name: answers.name(), kind }], now.items)
          } else {
            are_kept(was.items, now.items)
          }
      }
      :set_quantity(at) => are_kept(was.items, now.items)
        and now.lines == was.lines.with_item_at(at, Line {
          ..was.lines[at],
          quantity: answers.quantity(:quantity),
        })
      :remove(at) => now.items == was.items and now.lines == was.lines.without(at)
      :move(at, target) => are_kept(was.items, now.items)
        and now.per_product == was.per_product
        and now.lines == regroup.move(was, at, answers.quantity(:quantity), target).lines
      :extract(parent, children) =>
        now == regroup.extract(was, parent, children, answers.name(), answers.quantity(:quantity))
      :dissolve(at) => now == regroup.dissolve(was, at)
      :receive(id) => not was.is_assembly(id)
        and shelf.only_gains(
          was,
          now,
          id,
          shelf.pieces_in(was.items[id], answers.count(:packs)) + answers.count(:loose),
        )
      :receive_all => shelf.gains_the_list(job, now)
      :build(id) => was.is_assembly(id)
        and not was.items[id].to_check
        and now == builds.record(was, id, answers.count(:built))
      :take_apart(id) => was.is_assembly(id)
        and not was.items[id].to_check
        and now == builds.take_apart(was, id, answers.count(:taken_apart))
      :hand_over => not was.items[product].to_check
        and shelf.only_gains(was, now, product, -answers.count(:handed_over))
    }
  }
}

// No name, stock count, pack or price changes, and no `to_check` is cleared, but for the item
// that's counted or edited. `does_as_asked` covers deleting, and the commands that record work.
pub proof fn keeps_the_other_items(command: Command, job: Job, answers: Form) {
  require command is not :delete_item(_)
  require command is not :receive(_) | :receive_all | :build(_) | :take_apart(_) | :hand_over
  claim if command.run(job, answers) returns outcome {
    now = outcome.job.parts
    every id, item in job.parts.items {
      command == :count_stock(id)
        or command == :edit_item(id)
        or (id < now.items.size and is_kept(item, now.items[id]))
    }
  }
}

// Only a count, or a record of work, changes how much is on the shelf.
pub proof fn keeps_the_stock(command: Command, job: Job, answers: Form) {
  require command is not :count_stock(_) | :edit_item(_)
  require command is not :receive(_) | :receive_all | :build(_) | :take_apart(_) | :hand_over
  claim if command.run(job, answers) returns outcome {
    outcome.job.parts.items.sum(item => item.stock) == job.parts.items.sum(item => item.stock)
  }
}

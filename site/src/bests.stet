// Each contract's best delivery, as the browser keeps it.
import storage
import ./rules/records { Records }
import ./rules/voyage { Voyage }

live saved = storage.slot("records", Records())
pub live records = @saved.value

// Whether the latest voyage to end set a record.
pub var is_new_record = false

pub fn add(ended: Voyage) {
  (contract, delivered) = (ended.contract, ended.ice.delivered)
  @is_new_record = @saved.change(it => it.add(contract, delivered))
}

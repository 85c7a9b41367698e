import ../rules/ticket { Details }

pub view DetailFields(edit details: Details) {
  <label>"Subject" <input autofocus required value={edit @details.subject}/></label>
  <label>"Customer" <input required value={edit @details.customer}/></label>
}

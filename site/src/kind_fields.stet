// The choice of a shipping line and a size.
import ../../share/containers { ContainerSize, Kind }
import ../../src/lines { Line }

// These are named for a call that takes a Kind.
pub view KindFields(
  shipping_lines: List<Line>,
  initial: Kind? = none,
  on.line: Text,
  on.size: ContainerSize?,
) {
  <div>
    <label>
      "Line"
      <select name="line" value={initial?.line else ""} required on.change={on.line(value)}>
        <option value="">"Choose…"</option>
        <LineOptions shipping_lines={shipping_lines}/>
      </select>
    </label>
  </div>
  <div>
    <label>
      "Size"
      <select
        name="size"
        value={initial?.size.name else ""}
        required
        on.change={on.size(ContainerSize.from_name(value))}
      >
        <option value="">"Choose…"</option>
        <SizeOptions/>
      </select>
    </label>
  </div>
}

pub view LineOptions(shipping_lines: List<Line>) {
  for line in shipping_lines { <option value={line.code}>{line.name}</option> }
}

pub view SizeOptions() {
  for size in ContainerSize.all { <option value={size.name}>{size.label}</option> }
}

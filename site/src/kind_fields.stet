// The choice of a shipping line and a size, in a form whose call takes a Kind.
import ../../share/containers { ContainerSize }
import ../../src/lines { Line }

pub view LineOptions(shipping_lines: List<Line>) {
  for line in shipping_lines { <option value={line.code}>{line.name}</option> }
}

pub view SizeOptions() {
  for size in ContainerSize.all { <option value={size.name}>{size.label}</option> }
}

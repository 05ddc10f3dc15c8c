// Numbers the connections, in the order in which the broker saw them open.

pub shared port Connections = Register { open }

pub type Register { count: Int = 0 }

pub fn Register.new() -> Register { Register {} }

pub fn Register.open(edit self) -> Int {
  claim result > old @count and @count == result

  @count += 1
  @count
}

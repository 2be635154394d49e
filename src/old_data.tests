// A data folder that the server wrote before anything could be taken back.
import codec
import server/scenarios { write_file }
import ./bundle { block_size }
import ./client { Sample, acme, held_line, pack_file, pack_size, restart, with_machine }

with scenarios

// Each file's blocks, without the zeros that fill them. The journal has a summary and a record.
const old_journal: List<Text> = [
  """
    8af90ae81bf9a0e723b79006a85a42210000006cf4d9564e0edfe7c289d8ddaeae6a2c1819548199d839338d94a48c67
    ec575f2561c3820782df3042e54566696c656443616e6e832f09f9acfcfa0658205da3a4c7f117944275b4c8629c4916
    403625d5a4a6573a01ecb03f0e9d2edbe60383ad42f9acfcfa19001058208631f7d55b9c6977f97a125fae362bcf9a42
    c53e674a41b07bd8bc982c52a445182f0000007cf6e891965d5ad3817fc89e9940979d4c5d21098e714aa9de9c68659c
    92b890a262c2073f82df3042e54461636d6543616e6e832f09f9acfcfa065820ee87969ae9cec52caa0debc00bc2f058
    af5752f26b92bff8cb8860c48ed8682709c3b39382df3042e54461636d6543616e6e0083ad42f9acfcfa190020582077
    7dbae31d098719c0e535a960a47b71c8b2043ce3f5076068c882a6ddc6cc1d060000000016991dc302bc69b4b84462a1
    fab7e0460d1b9629fcb318c3b11dea5e57e813b0
    """,
  """
    0000004003d5a3db7b5a41dc617cef16c084887ea6a78b269188bef91607360b35c38b8461c3b39382df3042e5446163
    6d6543616e6e0183ad42f9acfcfa19003058207ed00270e394c3e190d18a977f5d0e1ed889bdc03a637e8fe35f009468
    41b0bf03
    """,
]

const old_pack: List<Text> = [
  "6e696c",
  """
    81df30a103ad42f9acfcfa0058205da3a4c7f117944275b4c8629c4916403625d5a4a6573a01ecb03f0e9d2edbe603
    """,
  "696e636f6e65",
  "2d3132",
]

fn contents_of(blocks: [Text]) -> List<u8> {
  blocks.flat_map(block => {
    var bytes = codec.from_hex(block.replace("\n", "")) else panic("it's hex")
    bytes.grow_to(block_size, 0)
    bytes
  })
}

const filed = Sample { name: "filed", contents: "nil", piece_size: 6 }

fn with_old_folder(scene: fn()) {
  with_machine(autostart: false, () => {
    write_file("data/journal", contents_of(old_journal))
    write_file(pack_file, contents_of(old_pack))
    restart()
    scene()
  })
}

test "an old upload can be shown, put right or dropped, and its room is used again" {
  with_old_folder(() => {
    expect acme.show("ann")
      == [acme.plan_line(), held_line(0, "incone"), held_line(1, "-12"), "MISSING 0"]

    if each(false, true) {
      expect acme.drop("ann") == "DROPPED"
    } else {
      expect acme.withdraw_bytes("ann", 0, "incone") == "MISSING 1 0"
    }

    acme.upload("ann")
    expect pack_size() == old_pack.size * block_size
    expect acme.finish("ann") == "RECEIPT 2"
    expect acme.fetch("ann") == (acme.contents, "RECEIPT 2")
    expect filed.drop("ann") == "ERR filed"
    expect filed.fetch("ann") == (filed.contents, "RECEIPT 1")
  })
}

test "an old filing can fill in a new upload" {
  with_old_folder(() => {
    again = Sample { ..filed, name: "again" }
    expect again.begin("ann") == "MISSING 1 0"
    expect again.fill("ann", filed) == "MISSING 0"
    expect pack_size() == old_pack.size * block_size
    expect again.finish("ann") == "RECEIPT 2"
    expect again.fetch("ann") == ("nil", "RECEIPT 2")
  })
}

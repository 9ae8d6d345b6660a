// Each truck's name and colors. The first color is also the one that it paints its route in.
import ./purses { DriverId }

pub table Livery   | motto: Str       | body: u32 | trim: u32 {
  god_is_good      | "Bondye Bon"     | 0xe8243f  | 0xffd21f
  patience         | "Pasyans"        | 0x1f62e6  | 0xffe9b0
  sunshine         | "Bèl Solèy"      | 0xffc400  | 0xe8243f
  hope             | "Lespwa Fè Viv"  | 0x10a64a  | 0xffd21f
  love             | "Lanmou"         | 0xff4fa3  | 0x19d3e6
  little_by_little | "Piti Piti"      | 0xff7412  | 0x1f62e6
  thank_you        | "Mèsi Manman"    | 0x8a3ddb  | 0xffc400
  siren            | "Lasirèn"        | 0x00c2dc  | 0xff4fa3
  hummingbird      | "Wanga Nègès"    | 0x9ad91a  | 0x8a3ddb
  stand_firm       | "Kenbe La"       | 0x1d2c86  | 0xff7412
  no_trouble       | "Pa Gen Pwoblèm" | 0xa8125f  | 0x7ef0c0
  together         | "Men Anpil"      | 0x008578  | 0xffa8c8
}

pub fn of(driver: DriverId) -> Livery { Livery.all[driver] }

expect Livery.all.size == purses.driver_count
